header { display: flex; align-items: center; justify-content: space-between; gap: 1rem; }
header h2 { margin: 0; }
header button { flex: none; }

.story button {
  display: block;
  width: 100%;
  padding: 0.3rem 0.7rem;
  border-left: 3px solid var(--you);
  border-radius: 0;
  font-size: 0.95rem;
  text-align: start;
  white-space: normal;
  cursor: pointer;
}

.story button:hover { background: var(--paper); }
.story button[aria-current] { background: var(--you-tint); }
.story .ahead { border-color: var(--rule); color: var(--muted-foreground); }
.story span { color: var(--muted-foreground); }
