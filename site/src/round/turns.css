li { margin: 0; break-inside: avoid; }
.turn { display: grid; grid-template-columns: 1.7rem minmax(0, 1fr); gap: 0.1rem 0.4rem; }
.turn > * { grid-column: 2; }

.turn > .number {
  grid-area: 1 / 1 / span 2;
  color: var(--you);
  font: 700 1.3rem var(--font-heading);
  font-variant-numeric: lining-nums;
  text-align: start;
}

.detail { display: flex; flex-wrap: wrap; justify-content: space-between; column-gap: 0.6rem; }
.detail, .missed { font-size: 0.85rem; }
.lost { color: var(--muted-foreground); }
.missed { color: var(--moved); }
