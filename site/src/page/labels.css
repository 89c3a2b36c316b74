/* A label's usual spot, measured from its log. */
.preview-spot { translate: calc(var(--map-text) * -2.2) calc(var(--map-text) * -4); }
.release-spot { translate: calc(50% - var(--map-text) * 1.1) calc(var(--map-text) * 4.4); }

.callout {
  margin: 0; padding: 0.15em 0.7em; border-radius: 1em; white-space: nowrap;
  background: var(--chalk); color: #2a1d10; box-shadow: 0 2px 6px #0008;
  font-size: calc(var(--map-text) * 1.1); font-weight: 600; font-variant-numeric: tabular-nums;
}
.callout.key { background: var(--gold); }
