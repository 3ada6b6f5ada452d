.stage { display: grid; gap: 0.6rem; }
footer { display: flex; align-items: center; justify-content: space-between; gap: 1rem; }
.cuts { font-size: 0.85rem; }

li { margin: 0; break-inside: avoid; }
.turn { display: grid; grid-template-columns: 1.7rem minmax(0, 1fr); gap: 0.1rem 0.4rem; }
.turn > * { grid-column: 2; }

.turn > .number {
  grid-area: 1 / 1 / span 2;
  color: var(--you);
  font: 700 1.3rem var(--font-heading);
  font-variant-numeric: lining-nums;
  text-align: start;
}

.detail { display: flex; justify-content: space-between; column-gap: 0.8rem; }
.detail, .missed, .unranked { font-size: 0.85rem; }
.lost { color: var(--muted-foreground); }
.missed { color: var(--moved); }
.unranked { color: var(--you); font-weight: 700; }

/* The turns are the answer, so they aren't dimmed while the board catches up. */
.cuts, .turn { color: var(--foreground); }

@media screen and (min-width: 900px) {
  .stage { position: sticky; top: 1rem; order: 1; }
}

@media (max-width: 640px) {
  .detail { flex-direction: column; }
}

/* Paper doesn't show how far the board has played. */
@media print {
  .beside-board :global(button.plain) { border: 0; background: none; }
  .beside-board { display: block; }
}
