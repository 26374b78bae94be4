.calculation { gap: 0.8rem; padding: 1.25rem }

.fields {
  display: grid;
  grid-template-columns: repeat(2, minmax(0, 1fr));
  align-items: start;
  gap: 0.65rem;
}

.across { grid-column: 1 / -1 }
.fields label, .figure-field { display: grid; gap: 0.2rem; font-size: 0.95em }
.figure-field label { font-size: 1em }
.fields p { font-size: 0.9em }
.input input { min-width: 0; width: 100% }
.unit { color: var(--muted-foreground); font-size: 0.9em; white-space: nowrap }

header, .lot-heading { display: flex; align-items: center; justify-content: space-between; gap: 0.5rem }
.lot { row-gap: 0.1rem; padding-bottom: 0.75rem; border-bottom: 1px solid var(--rule) }
.pure { margin-inline-start: auto; font-size: 0.9em }

.method summary { color: var(--primary-text); font-size: 0.9em }
.method .fields { margin-top: 0.6rem }

.working { display: grid; gap: 0.25rem; margin-bottom: 0.5rem }
.working div { display: flex; justify-content: space-between; gap: 1rem }
.working dt { color: var(--muted-foreground); font: inherit }

/* A ledger rules off its total with one line above and two below. */
.working .total {
  padding-block: 0.35rem;
  border-top: 1px solid var(--foreground);
  border-bottom: 3px double var(--foreground);
  font-weight: 600;
}

.working .total dt { color: inherit; font-weight: inherit }

.input:has([aria-invalid="true"]) { border-color: var(--destructive) }

/* Where there's room for all of it, our calculation stays beside whatever is being read. */
@media (min-width: 60.01rem) and (min-height: 52rem) {
  .calculation:not(:has(details[open], .lot)) { position: sticky; top: 1.25rem }
}
