.findings {
  max-height: 35.5rem;
  margin: 0 -0.5rem;
  padding: 0;
  overflow-y: auto;
  list-style: none;
}
.findings li { margin: 0; border-radius: var(--radius); }
.findings li:hover { background: var(--muted); }
li.is-now { background: color-mix(in srgb, var(--flaw) 12%, var(--card)); }
li button {
  display: grid;
  grid-template-columns: auto 1fr;
  gap: 0 0.6rem;
  align-items: start;
  width: 100%;
  padding: 0.35rem 0.5rem;
  font-size: 0.87rem;
  text-align: start;
  white-space: normal;
  overflow-wrap: anywhere;
}
li :global(svg) { grid-row: span 2; margin-top: 0.15rem; color: var(--flaw); }
small { color: var(--muted-foreground); }
.all-clear { display: flex; gap: 0.5rem; align-items: center; color: var(--all-clear); }
.untimed { display: block; max-height: 12rem; overflow-y: auto; font-size: 0.82rem; }
.untimed ul { margin: 0.2rem 0 0; padding-inline-start: 1.1rem; overflow-wrap: anywhere; }
.untimed li { margin: 0; }
