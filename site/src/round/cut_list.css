.panel { gap: 0.55rem; }
.job { display: grid; grid-template-columns: 6.2rem minmax(0, 1fr); align-items: baseline; }
h3 { margin: 0; font-size: 0.95rem; }
.posts { display: flex; flex-wrap: wrap; gap: 0.3rem; }

label {
  display: flex;
  align-items: center;
  gap: 0.35rem;
  padding: 0.3rem 0.4rem;
  border: 1.5px solid var(--rule);
  border-radius: var(--radius);
  font-size: 0.9rem;
  cursor: pointer;
}

label input { margin: 0; }
label small { color: var(--muted-foreground); font-size: 0.75rem; font-weight: 400; }
label.cut { border-color: var(--loss); background: var(--loss-tint); }

@media (max-width: 640px) {
  .job { grid-template-columns: minmax(0, 1fr); gap: 0.2rem; }
}
