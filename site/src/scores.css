.scores { display: grid; grid-template-columns: repeat(5, 1fr); gap: 0.6rem; margin: 0; }
.scores > div {
  padding: 0.5rem 0.8rem;
  border: 1px solid color-mix(in srgb, var(--flaw) 45%, var(--card));
  border-radius: var(--radius);
  background: color-mix(in srgb, var(--flaw) 9%, var(--card));
  color: var(--flaw);
}
.scores > .is-clear { border-color: var(--border); background: var(--card); color: var(--muted-foreground); }
dt { display: flex; gap: 0.4rem; align-items: center; color: inherit; font-size: 0.8rem; }
dd { display: flex; flex-wrap: wrap; gap: 0 0.5rem; align-items: baseline; margin: 0; font-size: 1.3rem; }
dd b { font-weight: 700; line-height: 1.3; }
.untested { color: var(--muted-foreground); font-size: 0.75rem; }
.is-clear dd { color: var(--all-clear); }

@media (width < 52rem) {
  .scores { display: flex; flex-wrap: wrap; gap: 0.4rem; }
  .scores > div { flex: auto; padding: 0.3rem 0.6rem; }
  dt { font-size: 0.72rem; }
  dd { font-size: 1rem; }
}
