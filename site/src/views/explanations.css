header { display: flex; flex-wrap: wrap; align-items: center; justify-content: space-between; gap: 0.5rem 1rem }
.sheet { gap: 0.5rem }

.listing :global(td:last-child), .listing :global(th:last-child) { width: 1%; white-space: nowrap }
.listing :global(tr:has([aria-current="true"])) { --row-background: var(--gold-wash) }
.pages { margin-top: 0.75rem }
.row-link { padding: 0; text-align: start; white-space: normal }

.mix-ups { display: flex; flex-wrap: wrap; gap: 0.15rem 0.5rem; padding-block: 0.2rem }
.mix-up { font-weight: 500 }
.mix-up small { color: var(--muted-foreground); font-weight: 400; white-space: nowrap }
.mix-up .by-lot { white-space: normal }
.mix-up .guess { font-style: italic; white-space: normal }
.mix-up + .mix-up::before { content: "+"; margin-inline-end: 0.5rem; color: var(--primary-text) }
@media (max-width: 40rem) {
  .listing :global(tbody tr) { padding-inline: 0.5rem }
}

del { color: var(--muted-foreground); background: none }
