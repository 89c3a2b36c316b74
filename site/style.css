@import "stet/look";

@palette { color: #e0a850; gray: warm }

:root {
  --font-heading: "Iowan Old Style", "Palatino Linotype", Palatino, Georgia, serif;
  --map-text: clamp(10px, 0.85vw, 16px);
  --board: #1d1812e0;
  --chalk: #f6ecd8;
  --gold: #ffd27a;
}

/* A finger may scroll, but never magnify the page, since the tidying couldn't undo that. */
*, ::backdrop { touch-action: pan-x pan-y; }

/* A highlight would stay for the next visitor. One that's made in a notice comes back in the next. */
* { -webkit-user-select: none; user-select: none; }

html, body { height: 100%; margin: 0; overflow: hidden; background: #16261f; }
main { position: fixed; inset: 0; overflow: clip; }
canvas { position: absolute; inset: 0; width: 100%; height: 100%; touch-action: none; cursor: grab; }
.no-gpu { position: absolute; inset: 40% 0 auto; text-align: center; }
canvas.previewing { cursor: pointer; }

.garnet { --brand: #ff8470; }
.amber { --brand: #f7b82e; }
.jade { --brand: #62f0c0; }
.heather { --brand: #d69cf7; }

.panel {
  position: absolute; bottom: 0.7em; left: 0.7em; width: 33.5em; max-width: calc(100% - 1.4em); padding: 0.6em 0.9em 0.7em;
  border: 1px solid #ffffff26; border-radius: 0.7em; background: #1d1812f2; color: var(--chalk);
  box-shadow: 0 3px 12px #0007; font-size: var(--map-text); line-height: 1.35;
}
.panel header { display: flex; flex-wrap: wrap; align-items: center; }
.panel h1 { flex: 1; margin: 0; font-size: 1.9em; }
.panel .advice {
  display: flex; align-items: center; min-height: max(2.7em, 32px); margin: 0 6.8em 0.2em 0;
  color: var(--gold); font-size: 1.1em;
}
.panel .fold { display: none; }

/* The dynamite folds away with the table, and otherwise stands beside the advice, to save a row. */
.drawer { position: relative; }
.drawer .stick {
  position: absolute; right: 0; bottom: calc(100% + 0.1em); width: 6.4em; height: max(2.4em, 32px); min-height: 0;
  padding: 0; font-size: 1.1em; line-height: 1.1; white-space: normal;
}
.drawer .stick[aria-disabled="false"] { background: #a8321c; color: white; }

/* The columns have fixed widths, so that they keep still while the figures change. */
.tally, .tally :is(table, thead, tr, th, td) { border: 0; background: none; box-shadow: none; font-size: inherit; }
.tally table { width: 100%; min-width: 0; table-layout: fixed; }
.tally :is(th, td) { height: auto; padding: 0.15em 0; white-space: nowrap; }
/* These two have the longest headings. */
.tally th:is(:nth-child(4), :nth-child(7)) { width: 17%; }
.tally .owner { color: var(--brand); }

.board table { width: 100%; min-width: 0; }
.board :is(th, td) { height: auto; padding: 0.2em 0.6em; font-size: inherit; white-space: nowrap; }
.board tr:has(.this-shift) td { background: #ffd27a26; color: var(--gold); }
.board .this-shift { margin-left: 0.4em; }
.board .missed { margin: 0.3em 0 0; }

@media (max-width: 600px) {
  .panel { bottom: auto; top: 0.7em; width: 100%; }
}

/* In a small window, the table's rows close up to make room for the dynamite. */
@media (max-width: 600px), (max-height: 600px) {
  .tally :is(th, td) { padding: 0; }
}

/* The title makes room for a shift's clock, score and button. */
@media (max-width: 600px) and (orientation: portrait) {
  .panel h1 { flex: 0 1 5.8em; font-size: 1.25em; line-height: 1.1; }
}

/* On a phone that's held sideways, the panel fits in the woods below Loon Brook. The table unfolds
   above it, so that the buttons stay where they are. */
@media (max-height: 500px) and (orientation: landscape) {
  .panel { bottom: 0.5em; top: auto; left: 0.5em; width: 21em; padding: 0.2em 0.2em 0.5em 0.8em; }
  .panel h1 { font-size: 1.25em; line-height: 1.1; }
  .panel .advice { min-height: 2.7em; margin: 0; }
  .panel .fold { display: inline-flex; }
  .drawer {
    position: absolute; bottom: calc(100% + 0.5em); left: -1px; width: 33.5em; padding: 0.6em 0.9em;
    border: inherit; border-radius: inherit; background: inherit; box-shadow: inherit;
  }
  .drawer .stick { position: static; width: 100%; margin-top: 0.3em; }
  .drawer.folded { display: none; }
  /* It lies over two of the narrows, and would hide their blasts. */
  .drawer.faded { opacity: 0.15; }
}
