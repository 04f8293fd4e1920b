@import "stet/look";
@palette { color: #2fb8c0; gray: cool }

:root {
  --font-size: 14px;
  --font-heading: "Iowan Old Style", "Palatino Linotype", Palatino, Georgia, serif;
  --panel: #0f1d2e;
  --rule: #ffffff1c;
  --wet: #5aa9e6;
  --dry: #e8b25a;
}

html, body { height: 100%; margin: 0; overflow: hidden; }

main {
  height: 100%;
  display: grid;
  grid-template: "map" 1fr "controls" auto / minmax(0, 1fr);
  background: var(--panel);
}

/* The map */

.map { grid-area: map; position: relative; overflow: hidden; background: #2d5688; }
canvas { position: absolute; inset: 0; width: 100%; height: 100%; touch-action: none; cursor: crosshair; }
.no-gpu { position: absolute; inset: 45% 0 auto; text-align: center; }

/* The controls under it */

.controls {
  grid-area: controls;
  display: flex;
  flex-wrap: wrap;
  justify-content: space-between;
  gap: 0.25rem 1rem;
  padding: 0.4rem 0.9rem;
}
.controls [aria-pressed="true"] { background: #2fd0c82e; color: #8ff5ee; }
.calendar, .toolbar { display: flex; align-items: center; gap: 0.2rem; }

.dial {
  position: relative;
  display: grid;
  place-items: center;
  width: 44px;
  height: 44px;
  border-radius: 50%;
  background:
    radial-gradient(closest-side, var(--panel) 76%, transparent 80%),
    conic-gradient(var(--wet) 50%, var(--dry) 0);
}
.dial .hand {
  position: absolute;
  inset: -3px;
  background: radial-gradient(circle at 50% 5px, white 4px, transparent 5px);
}
.date { display: grid; width: 6.2rem; margin: 0 0 0 0.5rem; line-height: 1.25; }

.tool {
  display: grid;
  justify-items: center;
  gap: 2px;
  width: 3.7rem;
  padding: 0.35rem 0;
  border-radius: 8px;
  font-size: 0.8rem;
}
.tool svg { width: 20px; height: 20px; }
.tool:disabled { opacity: 0.4; }
.tool-options { display: grid; justify-items: center; width: 9.5rem; }
.tool-options input { width: 8rem; }
