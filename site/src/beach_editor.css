.beach { display: grid; grid-template-columns: 20rem minmax(0, 1fr); gap: 0.9rem; }
.whole, .settings h2 { grid-column: 1 / -1; }
.settings { grid-template-columns: 1fr 1fr; }
.limit { display: flex; grid-column: 1 / -1; align-items: center; justify-content: space-between; }
.preview { padding: 0.6rem; align-content: center; }

.stretches { display: grid; grid-template-columns: repeat(auto-fill, minmax(13.5rem, 1fr)); }
.stretch-entry { display: flex; flex: 1; gap: 0.2rem; align-items: center; }
.stretch-entry :global(.name-field) { flex: 1; width: 100%; min-width: 0; }

.sight-strip {
  display: grid;
  grid-template-columns: repeat(auto-fit, minmax(3.4rem, 1fr));
  gap: 2px;
  width: 100%;
  padding-block: 0.2rem;
}
.sight-strip button {
  min-height: 2.3rem;
  padding: 0.1rem 0.25rem;
  overflow: hidden;
  border-radius: 4px;
  background: var(--muted);
  color: var(--muted-foreground);
  font-size: 0.7rem;
  line-height: 1.1;
  text-align: center;
  white-space: normal;
}
.sight-strip button:hover { box-shadow: inset 0 0 0 2px #177f9f; }
.sight-strip [aria-pressed="true"] { background: #0e6b8c; color: white; }

@media (width < 60rem) {
  .beach { grid-template-columns: minmax(0, 1fr); }
}
