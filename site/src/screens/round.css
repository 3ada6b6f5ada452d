header { display: flex; flex-wrap: wrap; align-items: center; justify-content: space-between; gap: 0.6rem 1rem; }
h2 { margin: 0; }
.under { padding: 0.5rem 0.8rem; border-radius: var(--radius); background: var(--you-tint); }
