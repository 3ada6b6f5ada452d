header { display: flex; align-items: center; justify-content: space-between; gap: 1rem; }
header h2 { margin: 0; }
header button { flex: none; }
.story span { color: var(--muted-foreground); }
