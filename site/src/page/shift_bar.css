.shift { display: flex; flex: 1 0 100%; order: 1; align-items: center; gap: 0.9em; margin-bottom: 0.4em; white-space: nowrap; }
.shift p { margin: 0; }
.shift small { font-size: 1em; opacity: 0.75; }
.shift b { font-size: 1.7em; line-height: 1.1; font-variant-numeric: tabular-nums; }
.shift button { height: auto; min-height: max(2.4em, 32px); margin-left: auto; padding: 0 0.8em; font-size: 1.1em; }

/* On a phone each figure stands under its name. */
@media (max-width: 600px), (max-height: 500px) and (orientation: landscape) {
  .shift p { display: grid; line-height: 1.1; }
  .shift b { font-size: 1.5em; }
  .shift button { padding: 0 0.6em; }
}

/* A row of its own would push the panel down over the jams' signs. */
@media (max-width: 600px) and (orientation: portrait) {
  .shift { flex: 1; order: 0; margin: 0 0.2em 0 0.9em; }
}

@media (max-height: 500px) and (orientation: landscape) {
  .shift { margin-bottom: 0.2em; padding-right: 0.6em; }
}
