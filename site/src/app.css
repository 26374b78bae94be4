.masthead {
  display: flex;
  flex-wrap: wrap;
  align-items: center;
  gap: 0.75rem 1rem;
  padding: 0.9rem max(1rem, (100% - 80rem) / 2 + 1.5rem);
  border-bottom: 3px solid var(--gold);
  background: var(--baize);
  color: var(--on-baize);
}

.masthead hgroup { flex: 1 1 16rem }
.masthead h1 { font-size: clamp(1.25rem, 4vw, 1.65rem); font-weight: 600; letter-spacing: 0 }
.masthead p { color: #c3cdbd }

.mark {
  display: grid;
  place-items: center;
  width: 2.9rem;
  height: 2.9rem;
  border: 1.5px solid var(--gold);
  border-radius: 50%;
  color: var(--gold);
  font-size: 1.35rem;
}

.desk {
  display: grid;
  grid-template-columns: 21.5rem minmax(0, 1fr);
  align-items: start;
  gap: 1.25rem;
  max-width: 80rem;
  margin-inline: auto;
  padding: 1.25rem 1.5rem 4rem;
}

.results {
  display: grid;
  grid-template-columns: minmax(0, 1fr);
  gap: 1.25rem;
}

.waiting {
  display: grid;
  justify-items: center;
  gap: 0.75rem;
  padding: 5rem 1.5rem;
  border: 1.5px dashed var(--rule);
  border-radius: 10px;
  text-align: center;
}

.waiting p { max-width: 32rem }
.waiting :global(svg) { width: 3rem; height: 3rem; color: var(--rise); stroke-width: 1.25 }

@media (max-width: 60rem) {
  .desk { grid-template-columns: minmax(0, 1fr); padding: 1rem 0.75rem 3rem }
}

/* What's printed is for the file: the query, and then the bridge. */
@media print {
  .masthead, .desk > :global(:not(.results)), .results > :global(:not(.printed)) { display: none }
  .desk { display: block; padding: 0 }
  .results { display: flex; flex-direction: column-reverse }
  .results > :global(.printed) { padding: 0; border: 0; background: none; break-inside: avoid }
}
