.panel { padding: 0.6rem; gap: 0.6rem; scroll-margin-top: 5.5rem; }
.transport { display: flex; gap: 0.8rem; align-items: center; padding-right: 0.5rem; }
.transport button { min-width: 6rem; }
.transport input { flex: 1; min-width: 0; }
.now {
  min-width: 3.6rem;
  font-size: 1.35rem;
  font-variant-numeric: tabular-nums;
  text-align: right;
}
