.summary {
  display: grid;
  gap: 0.25rem;
  padding: 0.6rem 0.8rem;
  border-radius: var(--radius);
  background: var(--paper);
}

.summary p, h3 { margin: 0; }

.lists {
  display: grid;
  grid-template-columns: repeat(auto-fit, minmax(min(100%, 19rem), 1fr));
  gap: 1.5rem;
}

.standing { margin: 0.1rem 0 0.5rem; color: var(--muted-foreground); font-size: 0.9rem; }

li { margin: 0; padding: 0.45rem 0.5rem; border-top: 1px solid var(--rule); break-inside: avoid; }
.note { margin: 0.1rem 0 0 1.7rem; color: var(--muted-foreground); font-size: 0.85rem; }
.new { background: var(--gain-tint); }
.new .note { color: var(--gain); font-weight: 700; }
.changed { background: var(--moved-tint); }
.changed .note { color: var(--moved); }
.closed { background: var(--loss-tint); color: var(--loss); }
.closed del { margin-left: 1.7rem; font-weight: 600; }
.closed .note { color: inherit; }

@media print {
  .summary { padding: 0; background: none; }
}
