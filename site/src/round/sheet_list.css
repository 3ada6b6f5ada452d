li {
  display: grid;
  gap: 0.5rem;
  margin: 0;
  padding-block: 0.7rem;
  border-top: 1px solid var(--rule);
  break-inside: avoid;
}

li h3, li :global(p) { margin: 0; }
header { display: flex; align-items: start; justify-content: space-between; gap: 1rem; }
header button { flex: none; }
label { display: flex; align-items: center; gap: 0.5rem; }
label input { flex: none; margin: 0; }
.limits, .ruling { font-size: 0.85rem; }
.limits { color: var(--muted-foreground); }
