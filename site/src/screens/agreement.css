.panel { gap: 1.3rem; }
section { display: grid; grid-template-columns: 15rem 1fr; gap: 0.5rem 1.5rem; }
section + section { padding-top: 1.3rem; border-top: 1px solid var(--rule); }
h2 { margin: 0; }

h2 small {
  display: block;
  color: var(--loss);
  font: 700 0.75rem var(--font-sans);
  letter-spacing: 0.08em;
  text-transform: uppercase;
}

ol { display: grid; gap: 0.5rem; margin: 0; list-style: lower-alpha; }

@media (max-width: 640px) {
  section { grid-template-columns: 1fr; }
}
