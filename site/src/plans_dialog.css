.choices {
  display: grid;
  grid-template-columns: repeat(auto-fit, minmax(11rem, 1fr));
  gap: 0.6rem;
}

.earlier { display: grid; gap: 0.4rem; padding: 0; list-style: none; }
.earlier li { display: flex; gap: 0.6rem; align-items: center; margin: 0; }
.earlier button { flex: 1; white-space: normal; overflow-wrap: anywhere; }
