header { display: flex; flex-wrap: wrap; align-items: center; justify-content: space-between; gap: 0.5rem 1rem }

.names { display: grid; grid-template-columns: repeat(auto-fit, minmax(9rem, 1fr)); gap: 0.65rem }

.letter {
  padding: clamp(1rem, 3.5vw, 2.25rem);
  border: 1px solid var(--rule);
  border-top: 4px solid var(--gold);
  background: var(--paper);
  font: 1.05rem / 1.55 var(--serif);
  font-variant-numeric: lining-nums;
  overflow-wrap: anywhere;
  white-space: pre-wrap;
}

@media print {
  header, .names { display: none }
  .letter { padding: 0; border: 0; font-size: 11pt }
}
