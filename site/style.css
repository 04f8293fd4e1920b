@import "stet/look";
@palette { color: #2fb8c0; gray: cool }

:root {
  --font-size: 14px;
  --font-heading: "Iowan Old Style", "Palatino Linotype", Palatino, Georgia, serif;
  --panel: #0f1d2e;
  --rule: #ffffff1c;
  --wet: #5aa9e6;
  --dry: #e8b25a;
}

html, body { height: 100%; margin: 0; overflow: hidden; }

main {
  height: 100%;
  display: grid;
  grid-template: "map side" minmax(0, 1fr) "controls side" auto "timeline side" clamp(6rem, 19vh, 11rem) / minmax(0, 1fr) 21.5rem;
  background: var(--panel);
}

/* The map */

.map { grid-area: map; position: relative; overflow: hidden; background: #2d5688; }
canvas { position: absolute; inset: 0; width: 100%; height: 100%; touch-action: none; cursor: crosshair; }
canvas:focus-visible { outline: 2px solid white; outline-offset: -2px; }
.cursor { position: absolute; width: 12px; height: 12px; translate: -50% -50%; border: 2px solid white; border-radius: 50%; box-shadow: 0 0 0 2px #0b2a48; pointer-events: none; }
.zoom-out { position: absolute; top: 0.7rem; right: 0.7rem; background: var(--panel); }
.no-gpu { position: absolute; inset: 45% 0 auto; text-align: center; }

.labels { position: absolute; inset: 0; pointer-events: none; }
.labels span {
  position: absolute;
  translate: -50% -50%;
  white-space: nowrap;
  font: 600 0.74rem var(--font-heading);
  letter-spacing: 0.06em;
  text-transform: uppercase;
  color: #22301c;
  text-shadow: 0 0 3px #fffbe8, 0 0 6px #fffbe8a0;
  animation: fade-in 0.6s;
}
.labels .water {
  font: italic 0.95rem var(--font-heading);
  text-transform: none;
  color: white;
  text-shadow: 0 0 2px #0b2a48, 0 0 5px #0b2a48, 0 1px 2px #0b2a48;
}
.gap-mark { width: 9px; height: 9px; border: 2px solid white; rotate: 45deg; background: #e8283c; box-shadow: 0 0 0 1px #0b2a48; }
.labels .gap-mark { position: absolute; width: 12px; height: 12px; translate: -50% -50%; }
@keyframes fade-in { from { opacity: 0; } }

/* The controls under it */

.controls {
  grid-area: controls;
  display: flex;
  flex-wrap: wrap;
  justify-content: space-between;
  gap: 0.25rem 0.5rem;
  padding: 0.4rem 0.9rem;
}
.controls [aria-pressed="true"] { background: #2fd0c82e; color: #8ff5ee; }
.calendar, .toolbar { display: flex; flex-wrap: wrap; justify-content: center; align-items: center; gap: 1px; }
.steps { display: flex; gap: 1px; }

.dial {
  position: relative;
  display: grid;
  place-items: center;
  width: 44px;
  height: 44px;
  border-radius: 50%;
  background:
    radial-gradient(closest-side, var(--panel) 76%, transparent 80%),
    conic-gradient(var(--wet) 50%, var(--dry) 0);
}
.dial .hand {
  position: absolute;
  inset: -3px;
  background: radial-gradient(circle at 50% 5px, white 4px, transparent 5px);
}
.date { display: grid; width: 5.3rem; margin: 0 0 0 0.5rem; line-height: 1.25; }

.tool {
  display: grid;
  justify-items: center;
  gap: 2px;
  min-width: 2.6rem;
  padding: 0.35rem 0.15rem;
  border-radius: 8px;
  font-size: 0.8rem;
}
.tool svg { width: 20px; height: 20px; }
/* This is one size for every tool, since a change in the map's size would undo its zoom. */
.tool-options { display: grid; justify-items: center; align-content: center; width: 9.8em; height: 3.2rem; }
.tool-options input { width: 8rem; }

/* The family through time */

.timeline { grid-area: timeline; display: flex; overflow: hidden; border-top: 1px solid var(--rule); }
.legend { flex: none; padding: 0.7rem 0.9rem; font-size: 0.78rem; color: var(--muted-foreground); }
.legend p { display: flex; align-items: center; gap: 0.4rem; margin: 0; }
.legend svg { width: 24px; fill: none; stroke: currentColor; stroke-width: 1.3; }
.legend circle { fill: white; stroke: none; }
/* The names share one cell, which widens for the longest. timeline.stet reads their line-height. */
.strands { position: relative; flex: 1; display: grid; grid-template: minmax(0, 1fr) / minmax(0, 1fr) minmax(6rem, max-content); font-size: 0.66rem; line-height: 1.2; }
.strands svg { grid-area: 1 / 1 / 2 / 2; position: absolute; width: 100%; height: 100%; }
.strands path { fill: none; vector-effect: non-scaling-stroke; stroke-linecap: round; }
.strands .wet { fill: var(--wet); opacity: 0.09; }
.strands .dry { fill: var(--dry); opacity: 0.09; }
.strands span { grid-area: 1 / 2; place-self: start; position: relative; margin: 0 2px 0 6px; translate: 0 -50%; white-space: nowrap; pointer-events: none; }
.strand.selected { stroke: white; }
.tie { stroke-width: 1.4; }
.tie.spill { stroke-dasharray: 1 3; stroke-width: 1.1; }
.tie .splash { stroke: white; stroke-width: 4; stroke-dasharray: none; }

/* The panel beside the map */

aside {
  grid-area: side;
  display: flex;
  flex-direction: column;
  min-height: 0;
  overflow-y: auto;
  border-left: 1px solid var(--rule);
}
aside > * { margin: 0; padding: 0.7rem 1rem; }
aside > section { border-top: 1px solid var(--rule); }
aside > header { display: flex; align-items: center; gap: 0.2rem; padding-block: 0.5rem; }
h1 { flex: 1; margin: 0; font-size: 1.2rem; font-weight: 500; white-space: nowrap; }
section h2 {
  margin: 0 0 0.35rem;
  font: 600 0.72rem var(--font-sans);
  letter-spacing: 0.1em;
  text-transform: uppercase;
  color: var(--muted-foreground);
}

.swatch { flex: none; display: inline-block; width: 12px; height: 11px; clip-path: polygon(50% 0, 100% 100%, 0 100%); }
.swatch.water { width: 10px; height: 10px; margin: 1px; clip-path: none; border-radius: 0 50% 50%; rotate: 45deg; }

.request { display: flex; align-items: center; gap: 0.8rem; }
.request p { margin: 0; font: italic 1.08rem/1.25 var(--font-heading); }
.emblem { flex: none; width: 6.6rem; border-radius: 8px; background: #2d5688; }
.emblem ellipse { stroke: #14283c80; stroke-width: 0.8; transition: fill-opacity 0.5s; }
.emblem .missing { fill-opacity: 0.12; stroke: white; stroke-width: 1.2; stroke-dasharray: 3 2; }
.hint { margin: 0.5rem 0; font-size: 0.86rem; line-height: 1.35; color: var(--muted-foreground); }
.hint.passed { color: #9be8a8; }
.hint.fall { margin-bottom: 0; color: #ffc9a3; }
.trial { display: flex; gap: 1rem; font-size: 0.8rem; }
.trial label { flex: 1; display: flex; align-items: center; gap: 0.5rem; }
.trial progress { flex: 1; width: 0; }
.trial .wet { --season: var(--wet); }
.trial .dry { --season: var(--dry); }
.trial progress::-webkit-progress-value { background: var(--season); }
.trial progress::-moz-progress-bar { background: var(--season); }

dialog { background: var(--panel); }
dialog h2 { font: 500 1.3rem var(--font-heading); }
.help p { color: var(--foreground); }
.chooser { width: min(48rem, 94vw); max-width: none; }
.maps { display: grid; grid-template-columns: repeat(auto-fill, minmax(9.5rem, 1fr)); gap: 0.4rem; }
.maps button { display: grid; align-content: start; gap: 0.25rem; padding: 0.5rem; border-radius: 10px; text-align: left; }
.maps button:hover { background: var(--rule); }
.maps .emblem { width: 100%; }
.shield { position: fixed; z-index: 3; width: 80px; height: 80px; translate: -50% -50%; border-radius: 50%; touch-action: none; }
.toasts { --toasts-inset: 1rem auto auto 1rem; }

.family { flex: 1; display: flex; flex-direction: column; min-height: 10rem; }
.family [role="tree"] { flex: 1 1 0; min-height: 0; border: none; background: none; }
.family [role="treeitem"] { animation: fade-in 0.5s; }
.family .name { margin-left: 0.4rem; overflow: hidden; text-overflow: ellipsis; white-space: nowrap; }
.family .area { flex: none; margin-left: auto; color: var(--muted-foreground); font-variant-numeric: tabular-nums; }
.family .too-small { flex: none; width: 4.6em; margin-left: auto; font-size: 0.68rem; line-height: 1.1; text-align: right; color: var(--dry); }
.family .too-small + .area { margin-left: 0.2rem; }

/* The gauge stays in sight, wherever its column is scrolled to. */
.gauge { flex: none; position: sticky; top: var(--map-height, 0); bottom: 0; z-index: 1; padding-block: 0.3rem 0.5rem; background: #16293f; }
aside:has(.gauge), main:has(.gauge) { scroll-padding-bottom: 10rem; }
.gauge header { display: flex; align-items: center; }
.chosen { flex: 1; margin: 0; font: italic 0.95rem/1.3 var(--font-heading); }
.gauge dl { display: flex; justify-content: space-between; gap: 0.5rem; margin: 0; line-height: 1.3; }
.gauge dt { font-size: 0.78rem; color: var(--muted-foreground); }
.gauge dd { margin: 0; font-weight: 500; font-variant-numeric: tabular-nums; }
.outlet { margin: 0.3rem 0 0; font-size: 0.86rem; line-height: 1.35; font-variant-numeric: tabular-nums; }
.outlet b { font-weight: 500; white-space: nowrap; }
.key { display: flex; flex-wrap: wrap; gap: 0 0.7rem; margin: 0.25rem 0 0; font-size: 0.74rem; color: var(--muted-foreground); }
.key span { display: flex; align-items: center; gap: 0.3rem; }
.key .hatch, .key .stipple { width: 12px; height: 12px; }
.key .hatch { background: repeating-linear-gradient(135deg, #14283c 0 1.4px, #f0c24b 0 4.2px); }
.key .stipple { background: radial-gradient(#14283c 1.4px, #2fd0c8 1.8px) 0 0 / 6px 6px; }

.news { flex: none; display: flex; flex-direction: column; height: 7.7rem; font-size: 0.86rem; }
.news ol { flex: 1; min-height: 0; overflow: hidden auto; margin: 0; padding: 0; list-style: none; }
.news li { display: flex; align-items: center; gap: 0.5rem; margin: 0; white-space: nowrap; animation: fade-in 0.6s; }
.news li + li { color: var(--muted-foreground); }

.ledger { display: flex; justify-content: space-between; color: var(--muted-foreground); }
.ledger p { display: grid; margin: 0; text-align: center; line-height: 1.3; }
.ledger b { color: var(--foreground); font-weight: 500; font-variant-numeric: tabular-nums; }

@media (max-width: 860px) {
  .controls { justify-content: center; padding-inline: 0.3rem; }
}

/* On a narrow screen everything is in one column, which scrolls under the map. */

@media (max-width: 860px) and (orientation: portrait), (max-width: 600px) {
  main {
    --map-height: min(78vw, 50vh);
    grid-template: "map" var(--map-height) "controls" auto "side" auto "timeline" 9rem / minmax(0, 1fr);
    overflow-y: auto;
  }
  .map { position: sticky; top: 0; z-index: 2; }
  .tool-options { order: 1; }
  aside { min-height: auto; overflow: visible; border: none; }
  .family { flex: none; height: 19rem; }
  .legend { display: none; }
  .labels span { font-size: 0.6rem; }
  .labels .water { font-size: 0.75rem; }
}

/* A low window gives what height it has to the map. */

@media (max-height: 520px) and (width > 600px) {
  main { grid-template: "map side" minmax(0, 1fr) "controls controls" auto / minmax(0, 1fr) 19rem; }
  .timeline { display: none; }
}
