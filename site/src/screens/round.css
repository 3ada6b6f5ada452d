.entries { display: grid; grid-template-columns: minmax(0, 1fr); gap: 1.25rem; align-items: start; }

@media screen and (min-width: 900px) {
  .entries { grid-template-columns: minmax(0, 3fr) minmax(0, 2fr); }
}

header {
  display: flex;
  flex-wrap: wrap;
  align-items: center;
  justify-content: space-between;
  gap: 0.6rem 1rem;
}

h2 { margin: 0; }
.under { padding: 0.5rem 0.8rem; border-radius: var(--radius); background: var(--you-tint); }
