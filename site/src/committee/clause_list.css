.bargaining, .results {
  display: grid;
  grid-template-columns: minmax(0, 1fr);
  gap: 1.25rem;
  align-items: start;
}

@media screen and (min-width: 900px) {
  .bargaining { grid-template-columns: 22rem minmax(0, 1fr); }
  /* The results stay in sight while the lower clauses are tried. */
  .results { position: sticky; top: 1rem; }
}

.panel { gap: 0.4rem; }

.panel h3 {
  margin-top: 0.7rem;
  color: var(--muted-foreground);
  font-size: 0.75rem;
  letter-spacing: 0.08em;
  text-transform: uppercase;
}

.clause {
  display: grid;
  gap: 0.25rem;
  padding: 0.6rem 0.7rem;
  border: 1.5px solid var(--rule);
  border-radius: var(--radius);
}

.clause label { display: flex; align-items: center; gap: 0.5rem; }
.clause input[role="switch"] { flex: none; margin: 0; }
.clause.on { border-color: var(--you); background: var(--you-tint); }
.clause p { margin: 0; font-size: 0.85rem; }
.effect { color: var(--you); font-weight: 700; }
