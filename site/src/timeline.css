.scroller { overflow-x: auto; }

/* The names hang in the margin, so that the box of the lanes is exactly the day. */
.lanes {
  position: relative;
  margin: 0 1.5rem 0 6.5rem;
  cursor: col-resize;
  user-select: none;
}
.lanes h3 {
  position: sticky;
  left: 0;
  z-index: 3;
  width: fit-content;
  min-width: 6.5rem;
  margin: 0 0 0 -6.5rem;
  padding-block: 0.6rem 0.2rem;
  background: var(--card);
  color: var(--muted-foreground);
  font-size: 0.7rem;
  letter-spacing: 0.06em;
  text-transform: uppercase;
}

/* The hours have the top half of the axis, and the playhead's time has the rest. */
.axis { position: relative; height: 2.3rem; color: var(--muted-foreground); font-size: 0.75rem; }
.axis span { position: absolute; translate: -50%; }

.playhead {
  position: absolute;
  inset-block: 1.15rem 0;
  z-index: 2;
  border-left: 2px solid var(--foreground);
  pointer-events: none;
}
.playhead span {
  position: absolute;
  padding: 0 0.35rem;
  border-radius: 4px;
  background: var(--foreground);
  color: var(--card);
  font-size: 0.75rem;
  translate: -50%;
}

.lane { position: relative; height: 1.75rem; }
.lane-name {
  position: sticky;
  left: 0;
  z-index: 3;
  width: 6.5rem;
  height: 100%;
  margin-left: -6.5rem;
  background: var(--card);
  display: flex;
  gap: 0.3rem;
  align-items: center;
  padding: 0 0.4rem 5px 0;
  font-size: 0.85rem;
}

/* A stem that has no room for an ellipsis beside the number goes above it. */
.label { display: flex; flex-wrap: wrap; justify-content: center; min-width: 0; line-height: 0.8; }
.label span { min-width: 0; overflow-x: clip; text-overflow: ellipsis; white-space: pre; }
.stem { flex: 1 1 1em; max-width: max-content; }
.number { font-variant-numeric: tabular-nums; }

/* A browser never gives up the first thing on a line for an ellipsis, so that's not a letter. */
.label span::before { content: ""; display: inline-block; }

.block {
  position: absolute;
  inset-block: 0 6px;
  display: flex;
  align-items: center;
  justify-content: center;
  overflow: hidden;
  container-type: inline-size;
  font-size: 0.7rem;
  font-weight: 600;
}
@container (width < 1ch) { .label { display: none; } }
@container (width < 2ch) { .label:not(.one-digit) { display: none; } }
@container (width < 14px) { .resting .label { display: none; } }
@container (width < 28px) { .label:not(:has(.number)) { display: none; } }

.mark { position: absolute; bottom: 2px; min-width: 4px; height: 4px; background: var(--flaw); }

/* A spell of work has other flaws inside it, so it runs just above their marks. */
.mark.flaw-no_break { bottom: 6px; z-index: 1; }

/* Time held over can have any other flaw, so it runs along the top. */
.mark.flaw-held_over { top: 0; z-index: 1; }
.mark.flaw-alone {
  height: auto;
  inset-block: 0 6px;
  border-top: 3px solid var(--flaw);
  background: color-mix(in srgb, var(--flaw) 25%, transparent);
}
.mark.flaw-unqualified {
  height: auto;
  inset-block: 0 6px;
  border: 3px solid var(--flaw);
  background: none;
}

.water-lanes .lane { height: 0.95rem; }
.water-lanes .lane-name { padding-bottom: 2px; font-size: 0.72rem; }
.water-lanes .block { bottom: 2px; }
.block.gap { z-index: 1; min-width: 2px; }

.watching { background: light-dark(#a9d3ee, #25587c); }
.watching.shade-1 { background: light-dark(#84bde4, #2f6c97); }
.watching.shade-2 { background: light-dark(#cbe5f6, #1c4561); }
.walking { background: var(--walking); }
.delayed { background: repeating-linear-gradient(135deg, #b4570b 0 2px, var(--walking) 2px 4px); }
.resting { background: light-dark(#cdeac4, #2c5a38); }
.pulled {
  background: repeating-linear-gradient(135deg, var(--muted) 0 4px, var(--border) 4px 8px);
}
.one_watcher { background: light-dark(#bfe6e6, #1c5157); }
.more_watchers { background: light-dark(#7ccbd0, #2b7f88); }
.gap { background: var(--unwatched); color: white; }

.legend {
  display: flex;
  flex-wrap: wrap;
  gap: 0.25rem 1rem;
  margin: 0;
  padding: 0;
  color: var(--muted-foreground);
  font-size: 0.75rem;
  list-style: none;
}
.legend li { display: flex; gap: 0.35rem; align-items: center; margin: 0; }
.legend i { width: 0.9rem; height: 0.7rem; border-radius: 2px; }
.legend .mark { position: static; }
.legend .mark:is(.flaw-alone, .flaw-unqualified) { height: 0.7rem; }
.legend .mark:is(.flaw-overlong, .flaw-short_break, .flaw-no_break, .flaw-held_over) { height: 4px; }
