.sheet { gap: 0.5rem }
header { display: flex; flex-wrap: wrap; align-items: center; justify-content: space-between; gap: 0.25rem 1rem }
.caption, .rate { flex-basis: 100%; color: var(--muted-foreground) }

.bridge :global(td:nth-child(2)) { position: relative; width: 30% }
.bridge :global(td:nth-child(n + 3)) { width: 1% }
.bridge :global(tbody tr:last-child) { --row-background: var(--gold-wash) }

.step { padding-block: 0.2rem }
.step > div { display: flex; flex-wrap: wrap; align-items: center; gap: 0.1rem 0.5rem }
.step small { display: block; color: var(--muted-foreground) }
.title { font-weight: 500 }
.guess { font-style: italic }

:is([data-kind="ours"], [data-kind="theirs"]):is(span), :is([data-kind="ours"], [data-kind="theirs"]) .title {
  font-weight: 700;
}

.running:not([data-kind="ours"], [data-kind="theirs"]) { color: var(--muted-foreground) }

.track { position: absolute; inset: 0 1rem; print-color-adjust: exact }
.track i { position: absolute }

/* A dotted line carries the running total from one bar down to the next. */
.join { height: 50%; border-left: 1px dotted var(--muted-foreground) }
.join.above { top: 0 }
.join.below { bottom: 0 }

.bar {
  --tone: var(--rise);
  top: calc(50% - 0.6rem);
  box-sizing: border-box;
  min-width: 3px;
  height: 1.2rem;
  border: 1px solid var(--tone);
  border-radius: 2px;
  background: var(--tone);
}

.bar.falls { --tone: var(--fall) }
[data-kind="ours"] .bar, [data-kind="theirs"] .bar { --tone: var(--total) }
[data-kind="remainder"] .bar { --tone: var(--destructive) }
[data-kind="remainder"] .bar.nil { display: none }

/* What hasn't been seen on paper is only hatched in. */
[data-kind="supposed"] .bar, [data-kind="remainder"] .bar {
  background: repeating-linear-gradient(135deg, var(--tone) 0 1.5px, var(--sheet) 1.5px 5px);
}

@media (prefers-reduced-motion: no-preference) {
  .track i { transition: left 0.3s, width 0.3s }
}

/* On a phone, each row is a small grid, with its bar along the bottom. */
@media screen and (max-width: 40rem) {
  .bridge :global(thead) { display: none }
  .bridge :global(table), .bridge :global(tbody) { display: block; min-width: 0 }

  .bridge :global(tbody tr) {
    display: grid;
    grid-template: auto 1fr auto / minmax(0, 1fr) auto;
    height: auto;
    padding-block: 0.4rem;
    border-bottom: 1px solid var(--rule);
    background: var(--row-background);
  }

  .bridge :global(tbody td:nth-child(n)) { width: auto; height: auto; padding: 0 0.4rem; border: 0; box-shadow: none }
  .bridge :global(tbody td:nth-child(1)) { grid-area: 1 / 1 / 3 }
  .bridge :global(tbody td:nth-child(2)) { grid-area: 3 / 1 / auto / 3; height: 1rem }
  .track { inset: 0 0.5rem }
  .join { display: none }
  .bar { top: 0.25rem; height: 0.6rem }
}

@media print {
  .segmented { display: none }
}
