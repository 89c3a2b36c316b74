@import "stet/look";

@palette { color: #e0a850; gray: warm }

:root {
  --font-heading: "Iowan Old Style", "Palatino Linotype", Palatino, Georgia, serif;
  --map-text: clamp(10px, 0.85vw, 16px);
  --board: #1d1812e0;
  --chalk: #f6ecd8;
  --gold: #ffd27a;
}

html, body { height: 100%; margin: 0; overflow: hidden; background: #16261f; }
main { position: fixed; inset: 0; overflow: clip; }
canvas { position: absolute; inset: 0; width: 100%; height: 100%; touch-action: none; cursor: grab; }
.no-gpu { position: absolute; inset: 40% 0 auto; text-align: center; }
canvas.aiming { cursor: pointer; }

.garnet { --brand: #ff8470; }
.amber { --brand: #f7b82e; }
.jade { --brand: #62f0c0; }
.heather { --brand: #d69cf7; }
