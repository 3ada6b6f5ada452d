.particulars {
  display: grid;
  grid-template-columns: repeat(auto-fit, minmax(9rem, 1fr));
  gap: 0.7rem 1.5rem;
}

.particulars div { display: block; }
dt { color: var(--muted-foreground); font-size: 0.85rem; font-weight: 400; }
dd { margin: 0; font-size: 0.95rem; }

.bargaining, .results {
  display: grid;
  grid-template-columns: minmax(0, 1fr);
  gap: 1.25rem;
  align-items: start;
}

@media screen and (min-width: 900px) {
  .bargaining { grid-template-columns: 22rem minmax(0, 1fr); }
  /* The list stays in sight while the lower clauses are tried. */
  .results { position: sticky; top: 1rem; }
}
