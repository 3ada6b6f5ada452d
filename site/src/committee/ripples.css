.panel { break-inside: avoid; }

.sides {
  display: grid;
  grid-template-columns: repeat(auto-fit, minmax(min(100%, 16rem), 1fr));
  gap: 1.5rem;
}

h3 {
  margin: 0 0 0.4rem;
  padding-bottom: 0.3rem;
  border-bottom: 2px solid;
  font: 700 1.5rem var(--font-heading);
}

li { display: flex; justify-content: space-between; gap: 1rem; font-size: 0.95rem; }
li span { color: var(--muted-foreground); }
