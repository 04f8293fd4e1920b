@import "stet/look";
@palette { color: #2fb8c0; gray: cool }

html, body { height: 100%; margin: 0; overflow: hidden; }
main { height: 100%; display: grid; }
.map { position: relative; min-width: 0; min-height: 0; overflow: hidden; background: #123c66; }
canvas { position: absolute; inset: 0; width: 100%; height: 100%; touch-action: none; }
.no-gpu { position: absolute; inset: 45% 0 auto; text-align: center; }
