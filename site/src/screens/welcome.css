.pitch { display: grid; gap: 1.1rem; padding: 0.5rem clamp(0rem, 2vw - 0.5rem, 1.2rem) 0 0; }
.pitch > * { margin: 0; }

.local {
  color: var(--loss);
  font-size: 0.8rem;
  font-weight: 700;
  letter-spacing: 0.09em;
  text-transform: uppercase;
}

h1 { font-size: clamp(2.3rem, 4.4vw, 3.4rem); line-height: 1.02; }
.lead { font-size: 1.1rem; }
select { width: 100%; }
.button { min-height: 2.8rem; }

.promises { display: grid; gap: 0.7rem; color: var(--muted-foreground); font-size: 0.95rem; }
.promises li { display: grid; grid-template-columns: auto 1fr; gap: 0.7rem; }
.promises :global(svg) { margin-top: 0.15rem; color: var(--you); }
