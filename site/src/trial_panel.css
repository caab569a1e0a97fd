hr { width: 100%; margin: 0; }
.reading { display: flex; gap: 0.5rem; justify-content: space-between; font-size: 0.87rem; }
.reading b { white-space: nowrap; }

.trial-notice {
  display: flex;
  gap: 0.7rem;
  align-items: center;
  padding: 0.15rem 0.2rem 0.15rem 0.8rem;
  border-radius: var(--radius);
  background: light-dark(#ffe08a, #5c4708);
  font-size: 0.85rem;
  font-weight: 600;
}
.trial-notice p { margin: 0; }
.trial-notice button { flex: none; }

@media screen and (width < 52rem) {
  .trial-notice {
    position: fixed;
    inset: auto 0.6rem 0.6rem;
    z-index: 6;
    justify-content: space-between;
  }
}
