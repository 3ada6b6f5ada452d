.particulars {
  display: grid;
  grid-template-columns: repeat(auto-fit, minmax(9rem, 1fr));
  gap: 0.7rem 1.5rem;
}

.particulars div { display: block; }
dt { color: var(--muted-foreground); font-size: 0.85rem; font-weight: 400; }
dd { margin: 0; font-size: 0.95rem; }
