header { display: flex; align-items: center; justify-content: space-between; gap: 1rem; }
header h2 { margin: 0; }
.story span { color: var(--muted-foreground); }
