.totals {
  display: grid;
  grid-template-columns: repeat(3, auto);
  gap: 0;
  overflow: hidden;
  border: 1px solid var(--rule);
  border-radius: 10px;
  background: var(--sheet);
}

.totals > div { padding: 0.8rem clamp(1rem, 2.5vw, 1.5rem) }
.totals > div + div { border-inline-start: 1px solid var(--rule) }
.totals .gap { background: var(--gold-wash) }

dt { color: var(--muted-foreground); font-weight: 400 }
dd { font: 600 clamp(1.1rem, 2.1vw, 1.7rem) / 1.25 var(--serif); font-variant-numeric: lining-nums }
dd small { color: var(--muted-foreground); font: 500 0.75rem var(--font-sans) }

@media (max-width: 36rem) {
  .totals { grid-template-columns: 1fr }
  .totals > div { display: flex; align-items: baseline; justify-content: space-between; padding-block: 0.5rem }
  .totals > div + div { border-inline-start: 0; border-top: 1px solid var(--rule) }
}
