.loops {
  display: grid;
  grid-template-columns: minmax(0, 1fr) 20rem;
  gap: 0.9rem;
  align-items: start;
}
.unplaced { position: sticky; top: 5.5rem; }
.halves {
  display: grid;
  grid-template-columns: repeat(auto-fit, minmax(min(19rem, 100%), 1fr));
  gap: 0.8rem 1.5rem;
}

header :global(.name-field) { width: 14rem; font-size: 1.05rem; font-weight: 700; }
h3 { margin: 0 0 0.4rem; color: var(--muted-foreground); font-size: 0.8rem; font-weight: 600; }
.unplaced h3 { margin: 0; }
.interval { display: flex; gap: 0.5rem; align-items: center; font-size: 0.9rem; }

.pile { min-height: 2.9rem; }
.pile:not(:has(:global(li))) { border: 2px dashed var(--border); border-radius: var(--radius); }

.entry {
  display: flex;
  flex: 1;
  gap: 0.45rem;
  align-items: center;
  min-width: 0;
  min-height: 2rem;
}
.entry .skills { flex: 1 1 0; font-size: 0.75rem; line-height: 1.15; text-align: start; }
.start { flex: none; }
.entry b { overflow: hidden; text-overflow: ellipsis; white-space: nowrap; }
.entry small { color: var(--muted-foreground); text-align: end; }
.walk, .start { margin-inline-start: auto; }
.way-back { padding: 0.7rem calc(0.75rem + 1px) 0 1rem; }
.ways-back { display: grid; gap: 0.3rem; padding: 0.9rem calc(0.75rem + 1px) 0 0; }
.ways-back h3 { margin: 0; }
.flag { display: flex; color: var(--flaw); }

@media (width < 30rem) {
  .entry { flex-wrap: wrap; row-gap: 0; }
  .entry .skills { flex-basis: 100%; order: 1; }
}

@media (width < 60rem) {
  .loops { grid-template-columns: minmax(0, 1fr); }
  .unplaced { position: static; }
}
