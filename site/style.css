@import "stet/look";

@palette { color: #0b6586; gray: warm }

:root {
  --sand: light-dark(#faf5ea, #100e0b);
  --walking: light-dark(#f8cb52, #c99a22);
  --unwatched: #d9261c;
  --all-clear: light-dark(#1d7a46, #6fd39a);
}

/* Each kind of flaw has one color, wherever it's shown. */
.flaw-unwatched { --flaw: light-dark(#c81e15, #ff8078); }
.flaw-unqualified { --flaw: light-dark(#b8186e, #ff86c4); }
.flaw-alone { --flaw: light-dark(#6d35c9, #bb9bff); }
.flaw-overlong { --flaw: light-dark(#b04a00, #ffa45c); }
.flaw-short_break { --flaw: light-dark(#7a6200, #e3cb5a); }
.flaw-no_break { --flaw: light-dark(#2342c4, #93a8ff); }
.flaw-held_over { --flaw: light-dark(#6e2a22, #e6b8a8); }

html, body { background: var(--sand); }

.app { max-width: 92rem; margin-inline: auto; padding: 0 1.25rem 3rem; }
.app > main { display: grid; grid-template-columns: minmax(0, 1fr); gap: 0.9rem; padding: 0; }

.top-bar {
  display: flex;
  flex-wrap: wrap;
  gap: 0.5rem 0.7rem;
  align-items: center;
  padding-block: 0.8rem;
}
.top-bar > svg { width: 2.2rem; height: 2.2rem; color: var(--unwatched); }
.top-bar h1 { margin: 0; font-size: 1.25rem; line-height: 1.15; overflow-wrap: anywhere; }
.top-bar hgroup p { margin: 0; font-size: 0.78rem; }

.tools { display: flex; gap: 0.25rem; margin-inline-start: auto; }

.tab-row {
  display: flex;
  flex-wrap: wrap;
  gap: 0.4rem 1rem;
  align-items: center;
  justify-content: space-between;
}
[role="tabpanel"] { margin: 0; padding: 0; }

.minutes-field {
  display: inline-flex;
  gap: 0.4rem;
  align-items: center;
  font-size: 0.85rem;
  font-weight: 400;
}
.minutes-field input { flex: none; width: 3.6rem; text-align: end; }

.panel {
  display: grid;
  grid-template-columns: minmax(0, 1fr);
  gap: 0.7rem;
  align-content: start;
  padding: 0.9rem 1rem;
  border: 1px solid var(--border);
  border-radius: calc(var(--radius) + 4px);
  background: var(--card);
}
.panel h2 { margin: 0; font-size: 1.05rem; }
.panel p { margin: 0; }
.panel tr { --row-background: var(--card); }
.panel thead th { background: var(--card); }
.editor-table :is(.name-field, select) { width: 100%; }
.guards-table th, .guards-table th * { white-space: normal; }
.hint { color: var(--muted-foreground); font-size: 0.82rem; }

.day {
  display: grid;
  grid-template: auto 1fr auto / minmax(0, 1fr) 20rem;
  gap: 0.9rem;
  align-items: start;
}
.day > aside { display: grid; grid-row: span 2; grid-template-columns: minmax(0, 1fr); gap: 0.9rem; }
.day > .totals { grid-column: 1 / -1; }

@media (width < 68rem) {
  .day { grid-template: none / minmax(0, 1fr); }
  .day > aside { grid-row: auto; grid-template-columns: repeat(auto-fit, minmax(17rem, 1fr)); }
  .day .findings { max-height: 18rem; }
}

.rookie-tag, .on-time-tag {
  flex: none;
  padding: 0 0.3em;
  border-radius: 4px;
  background: #ffd84d;
  color: #4a3500;
  font-size: 0.7rem;
  font-weight: 700;
  text-decoration: none;
}
.on-time-tag { background: #bfe2f7; color: #0a3c55; }

@media (width < 40rem) {
  .app { padding-inline: 0.6rem; }
  .editor-table td.wrap {
    display: grid;
    flex-basis: 100%;
    grid-column: 1 / -1;
    grid-template-columns: minmax(0, 1fr);
    gap: 0;
    padding-inline: 0;
  }
  .editor-table td.wrap::before { margin-inline: 0; }
  .editor-table select { min-width: 8rem; }
}

@media print {
  html, body { background: none; }
  .app { padding: 0; print-color-adjust: exact; }
  .app > main { display: block; }
  .tools, [role="tablist"], .screen-only, .shows-cards :is(.top-bar, .scores, .tab-row) {
    display: none;
  }
}
