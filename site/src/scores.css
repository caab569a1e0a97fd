/* The first and third figures are lengths of time, which need more room than a count. */
.scores {
  display: grid;
  grid-template-columns: repeat(2, minmax(0, 4fr) minmax(0, 3fr)) repeat(3, minmax(0, 3fr));
  gap: 0.6rem;
  margin: 0;
}

/* The tiles share their rows, so the values stay level when only some headings wrap. */
.scores > div {
  display: grid;
  grid-row: span 2;
  grid-template: subgrid / minmax(0, 1fr);
  gap: 0;
  align-items: start;
  padding: 0.5rem 0.8rem;
  border: 1px solid color-mix(in srgb, var(--flaw) 45%, var(--card));
  border-radius: var(--radius);
  background: color-mix(in srgb, var(--flaw) 9%, var(--card));
  color: var(--flaw);
}
.scores > .is-clear {
  border-color: var(--border);
  background: var(--card);
  color: var(--muted-foreground);
}
dt { display: flex; gap: 0.4rem; align-items: center; color: inherit; font-size: 0.8rem; }
dd {
  display: flex;
  flex-wrap: wrap;
  gap: 0 0.5rem;
  align-items: baseline;
  margin: 0;
  font-size: 1.3rem;
}
dd b { font-weight: 700; line-height: 1.3; }
.untested { color: var(--muted-foreground); font-size: 0.75rem; }
.is-clear dd { color: var(--all-clear); }

@media screen and (width >= 52rem) and (height >= 44rem) {
  .scores {
    position: sticky;
    top: 0;
    z-index: 5;
    margin-block: -0.5rem;
    padding-block: 0.5rem;
    background: var(--sand);
  }
}

@media (width < 64rem) {
  .scores { gap: 0.25rem; }
  .scores > div { padding-inline: 0.4rem; }
  dt { gap: 0.25rem; font-size: 0.72rem; }
}

/* The tiles keep their size, so that nothing moves under a finger that's dragging a slider. */
@media (width < 52rem) {
  .scores > div { padding: 0.3rem; text-align: center; }
  dt { flex-direction: column; gap: 0.1rem; font-size: 0.65rem; line-height: 1.15; }
  dd { justify-content: center; font-size: 0.75rem; }
  dd b { white-space: nowrap; }
  .untested { display: none; }
}

@media (width < 34rem) {
  .scores { grid-template-columns: repeat(12, minmax(0, 1fr)); }
  .scores > div { grid-column: span 3; }
  .scores > :nth-child(-n + 3) { grid-column: span 4; }
}
