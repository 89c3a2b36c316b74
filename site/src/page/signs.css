.sign {
  display: grid; gap: 0; justify-items: center; height: auto; min-height: 0; padding: 0.3em 0.7em;
  border: 1px solid #ffffff26; border-radius: 0.5em; background: var(--board); color: var(--chalk);
  box-shadow: 0 2px 6px #0006; font-size: var(--map-text); font-weight: 400; line-height: 1.25;
  font-variant-numeric: tabular-nums; cursor: pointer; pointer-events: auto;
}
.sign:hover { border-color: var(--gold); }
.sign b { font-family: var(--font-heading); }
.sign small { color: var(--gold); font-size: 0.95em; }
.sign.dam b, .sign.boom b, .sign.mill b { color: var(--brand); }
/* It's no button, so the map can be dragged through it. Its width holds the largest figures. */
.sign.mill { box-sizing: content-box; min-width: 6.4em; pointer-events: none; }
/* A price makes a sign grow upward, away from its jam. */
.sign.jam:has(.price) { margin-bottom: 1.2em; }
.sign .price { color: var(--gold); font-size: 0.95em; font-weight: 600; }
.sign.swamped { background: #8c2412f0; }
.sign.swamped b { color: white; }

.gauge { display: flex; width: 100%; height: 0.3em; margin-block: 0.25em 0.15em; border-radius: 1em; background: #ffffff26; }
.gauge span { border-radius: 1em; background: #6cc6e8; }

/* On a phone that's held sideways the signs are large for the map, so some stand back: from their
   dams and jams, from each other, and from the window's edge. The mills' don't fit. */
@media (max-height: 500px) and (orientation: landscape) {
  .sign.dam { translate: 0 -1em; }
  .sign.dam.amber { translate: 1.2em -1em; }
  .sign.gorge { translate: 1.6em -1em; }
  .sign.hogback { translate: 2.4em 0; }
  .sign.mill { display: none; }
}

/* On an upright phone the panel is just above this one. */
@media (max-width: 600px) and (orientation: portrait) {
  .sign.jam.gorge:has(.price) { margin: 1.2em 0 0; }
}
