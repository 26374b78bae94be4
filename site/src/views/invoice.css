figure { display: grid; flex: 0 0 15.5rem; gap: 0.75rem; margin: 0 auto }
figcaption { color: var(--muted-foreground); font-size: 0.8rem; text-align: center }

/* Paper is pale in dark mode too. */
.invoice {
  padding: 1rem;
  rotate: 1deg;
  background: #fff;
  box-shadow: 0 0 0 1px #0000000f, 0 6px 18px #3c2a0029;
  color: #2a3350;
  font: 0.75rem / 1.7 ui-monospace, Menlo, Consolas, "Liberation Mono", monospace;
}

header {
  display: grid;
  margin-bottom: 0.5rem;
  padding-bottom: 0.5rem;
  border-bottom: 1px dashed #8a90a6;
  text-align: center;
}

strong { font: 600 1rem var(--serif) }
dl { display: block }
dl div { display: flex; justify-content: space-between; gap: 0.5rem }
dt, dd { color: inherit; font: inherit }
.due { margin-top: 0.5rem; padding-top: 0.5rem; border-top: 1px dashed #8a90a6; font-weight: 700 }
