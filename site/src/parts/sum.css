.sum { display: grid; gap: 0.35rem; margin: 0; }
.sum div { display: flex; justify-content: space-between; gap: 1rem; }
.sum dt { color: inherit; font-size: inherit; font-weight: inherit; }
.sum dd { margin: 0; }
.sum div:last-child { padding-top: 0.4rem; border-top: 3px double var(--rule); font-weight: 700; }
