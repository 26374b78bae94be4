@import "stet/look";

@palette { color: #9a6b10; gray: warm; buttons: ink }

/* Each view has a sheet of its own beside it. This one has what they share. */
:root {
  --radius: 6px;
  --serif: "Iowan Old Style", "Palatino Linotype", Palatino, Georgia, "Liberation Serif", serif;
  --font-heading: var(--serif);
  --desk: light-dark(#f5f0e4, #151310);
  --sheet: light-dark(#fffdf8, #201d18);
  --paper: light-dark(#fff, #181612);
  --rule: light-dark(#e2d9c3, #3a352b);
  --baize: light-dark(#14332c, #0e211d);
  --on-baize: #f4ecd6;
  --gold: #dfb452;
  --gold-wash: light-dark(#fbf2d9, #2f2814);
  --rise: light-dark(#b9851a, #dfb452);
  --total: light-dark(#14332c, #f4ecd6);
  --fall: light-dark(#2c7566, #66bba8);
}

body {
  background: var(--desk);
  font-variant-numeric: tabular-nums;
}

h2 {
  font: 600 1.3rem / 1.3 var(--serif);
  letter-spacing: 0;
}

/* The layout's gaps do all the spacing. */
h2, h3, p, dl, dt, dd, details { margin: 0 }

.sheet {
  display: grid;
  grid-template-columns: minmax(0, 1fr);
  gap: 1rem;
  padding: clamp(1rem, 2.5vw, 1.5rem);
  border: 1px solid var(--rule);
  border-radius: 10px;
  background: var(--sheet);
}

/* A table takes the color of the sheet that it's on. */
.sheet tr { --row-background: var(--sheet) }
.sheet thead th { background: var(--sheet) }

@media print {
  body { background: none }
}
