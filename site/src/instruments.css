/* Steering goes on through these, so that a drag can start anywhere. */
.panel, .hint, .cut-warning { pointer-events: none }

.gauges { position: absolute; top: var(--edge); left: var(--edge); width: 13.5rem; padding: 0.8rem 1rem }
h1 { margin: 0 0 0.6rem; font-size: 1.05rem; color: var(--gold) }

dl { display: grid; grid-template-columns: 1fr auto; align-items: baseline; gap: 0.1rem 0.5rem; margin: 0.5rem 0 0 }
dl + dl { padding-top: 0.5rem; border-top: 1px solid var(--hairline) }
dt { color: var(--faded); font-weight: 400 }
dd { margin: 0; text-align: right; font-weight: 600; font-variant-numeric: tabular-nums }
dd.low { color: #ff9a8c }

.connected { --wool: var(--gold) }
.cut-off { --wool: #8d84a8 }
.in-threads { --wool: #e8606f }
.tally { display: flex; height: 0.5rem; border-radius: 1rem; overflow: hidden }
.tally span { background: var(--wool) }
dt[class]::before { content: "●"; margin-right: 0.4em; color: var(--wool, transparent) }

.map { position: absolute; top: var(--edge); right: var(--edge); width: 10.5rem; height: 14rem }

.hint {
  position: absolute; top: var(--edge); left: 50%; translate: -50%;
  width: max-content; max-width: min(30rem, 100vw - 32rem); margin: 0; padding: 0.6rem 1.1rem;
  border-radius: 1.3rem; background: var(--ivory); color: #2b1433;
  font-weight: 500; text-align: center; text-wrap: balance;
}
.hint:empty { opacity: 0 }
.hint.alarm { background: #c2233a; color: white }

/* It stays in the page while it's empty, so that a screen reader hears its words come. It's in
   the middle, unless that leaves the buttons less than 21rem. */
.cut-warning {
  position: absolute; bottom: var(--edge); left: 50%; translate: min(-50%, 50vw - 21rem - 100%);
  width: max-content; max-width: calc(100vw - 30rem); margin: 0; padding: 0.6rem 1rem;
  border: 2px dashed #a9a2e0; border-radius: 0.8rem; background: var(--night); color: var(--ivory);
  font-weight: 600; text-align: center; text-wrap: balance;
}
.cut-warning:empty { opacity: 0 }

footer { position: absolute; right: var(--edge); bottom: var(--edge); display: flex; gap: 0.4rem; touch-action: none }
footer :global(button) { min-height: 2.75rem; min-width: 2.75rem }

@media (max-width: 52rem), (max-height: 30rem) {
  .gauges { width: 11rem; padding: 0.5rem 0.7rem; font-size: 0.8rem; line-height: 1.25 }
  h1 { margin-bottom: 0.4rem; font-size: 0.85rem }
  .map { width: 6.6rem; height: 8.8rem }
  .hint { font-size: 0.85rem }

  /* It goes under the map, and beside the gauges. */
  .cut-warning {
    inset: calc(8.8rem + 2 * var(--edge)) var(--edge) auto auto; translate: none;
    max-width: min(11rem, 100vw - 11rem - 3 * var(--edge)); padding: 0.4rem 0.5rem;
    font-size: 0.8rem; line-height: 1.25;
  }
}

@media (max-width: 40rem) {
  .hint { top: auto; bottom: 4.6rem; max-width: calc(100vw - 2 * var(--edge)) }
}

@media (min-width: 40.01rem) and (max-width: 52rem) {
  .hint { max-width: calc(100vw - 25rem) }
}
