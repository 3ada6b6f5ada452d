.sums { display: grid; gap: 0.6rem; font-size: 0.9rem; break-inside: avoid; }
.sums p { margin: 0; }
.basis { color: var(--muted-foreground); }
.difference { font-weight: 700; }

.both {
  display: grid;
  grid-template-columns: repeat(auto-fit, minmax(min(100%, 16rem), 1fr));
  gap: 1rem 2rem;
}

h4 {
  margin: 0 0 0.4rem;
  padding-bottom: 0.3rem;
  border-bottom: 1px solid var(--rule);
  font-size: 1rem;
}

.only {
  padding: 0.05rem 0.4rem;
  border-radius: var(--radius);
  background: var(--moved-tint);
  color: var(--moved);
  font-size: 0.8rem;
  white-space: nowrap;
}
