.choice {
  display: grid;
  grid-template-columns: auto minmax(0, 1fr);
  gap: 0.1rem 0.6rem;
  width: 100%;
  text-align: start;
  white-space: normal;
}

.rank {
  grid-row: span 2;
  align-self: center;
  min-width: 1.1rem;
  color: var(--you);
  font: 700 1.5rem var(--font-heading);
  font-variant-numeric: lining-nums;
}

.line { display: flex; justify-content: space-between; column-gap: 0.6rem; }
.consequences { flex-wrap: wrap; font-size: 0.85rem; }
.trail { color: var(--muted-foreground); }
/* It's her color, so that it isn't read as being about the colleague who's laid off. */
.refused, .unranked { grid-column: 2; color: var(--you); font-size: 0.85rem; font-weight: 700; }
