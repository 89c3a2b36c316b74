dialog.help { width: 44rem; }

.score-and-board { display: grid; gap: 1em 2em; }
.parts { display: grid; grid-template-columns: 1fr auto; gap: 0.15em 1.5em; align-content: start; margin: 0; }
.parts dd { margin: 0; text-align: right; font-variant-numeric: tabular-nums; }

.choices { display: grid; grid-template-columns: repeat(auto-fit, minmax(8.5em, 1fr)); gap: 0.6em; }
.choices div { display: grid; gap: 0.2em; text-align: center; font-variant-numeric: tabular-nums; }

/* On a phone that's held sideways, a shift's notices spread out, so that they needn't scroll. */
@media (max-height: 500px) and (orientation: landscape) {
  dialog.brief { width: 40rem; padding: 0.8rem 1.2rem; font-size: 0.85rem; }
  dialog.brief > * { margin-block: 0 0.4rem; }
  .score-and-board { grid-template-columns: 1fr 1.3fr; }
}
