.sheet > p { margin: 0 0 0.9rem; }
.deck {
  display: grid;
  grid-template-columns: repeat(auto-fill, minmax(min(23rem, 100%), 1fr));
  gap: 0.9rem;
}

.rotation-card {
  display: flex;
  flex-direction: column;
  padding: 0.9em 1em;
  border: 1px solid var(--border);
  border-top: 5px solid var(--unwatched);
  border-radius: var(--radius);
  background: var(--card);
  font-size: 0.8rem;
  overflow-wrap: anywhere;
  break-inside: avoid;
}
header { display: flex; flex-wrap: wrap; gap: 0 0.5em; align-items: center; }
header :global(svg) { width: 1.6em; height: 1.6em; color: var(--unwatched); }
h2 { margin: 0; font-size: 1.6em; }
header p { width: 100%; margin: 0.1em 0 0.5em; color: var(--muted-foreground); }

ol {
  display: grid;
  grid-template-columns: auto fit-content(30%) 1fr;
  margin: 0 0 auto;
  padding: 0;
}
li {
  display: grid;
  grid-column: 1 / -1;
  grid-template-columns: subgrid;
  gap: 0 0.8em;
  margin: 0;
  padding: 0.15em 0.3em;
  border-top: 1px solid var(--border);
}
.is-rest { background: light-dark(#e9f5e4, #22382a); }
.home { display: block; font-weight: 700; }
.when { font-variant-numeric: tabular-nums; white-space: nowrap; }
strong { grid-column: 2 / -1; color: light-dark(#b3180f, #ff9d96); }
.water-card h2 { color: light-dark(#b3180f, #ff9d96); }
.water-card b { grid-column: 2 / -1; }
footer { margin-top: 0.6em; font-size: 0.92em; font-weight: 600; }

@media print {
  .deck { grid-template-columns: 1fr 1fr; gap: 4mm; }
  .rotation-card {
    border-color: var(--unwatched) #888 #888;
    font-size: 8pt;
    line-height: 1.35;
    print-color-adjust: exact;
  }
}
