.masthead, main, .small-print { padding-inline: max(0.8rem, 50% - 38rem); }

.masthead {
  display: flex;
  flex-wrap: wrap;
  align-items: center;
  gap: 0.4rem 2rem;
  padding-block: 0.7rem;
  background: #16293f;
  border-bottom: 4px solid #c63b26;
}

.masthead a {
  display: flex;
  align-items: center;
  gap: 0.5rem;
  color: #d5deea;
  text-decoration: none;
}

.masthead a:hover { color: white; }
.masthead a:focus-visible { outline-color: white; }
.masthead .name { color: white; font: 700 1.25rem var(--font-heading); }

.seal, .step-number {
  display: grid;
  place-items: center;
  border-radius: 50%;
  font: 700 0.75rem var(--font-sans);
}

.seal {
  width: 2.2rem;
  height: 2.2rem;
  background: #c63b26;
  box-shadow: inset 0 0 0 2px #c63b26, inset 0 0 0 3px white;
}

.step-number { width: 1.35rem; height: 1.35rem; border: 1px solid; }

nav { display: flex; gap: 0.2rem; }
.reference { margin-inline-start: auto; }
nav a { padding: 0.4rem 0.7rem; border-radius: 2rem; }
.masthead nav a[aria-current] { background: #faf6ee; color: #16293f; }

main { display: grid; grid-template-columns: minmax(0, 1fr); gap: 1.25rem; padding-block: 1.6rem; }
hgroup { display: grid; gap: 0.4rem; }
hgroup p { margin: 0; }
hgroup .kicker { color: var(--you); font-size: 0.9rem; font-weight: 700; }

.kicker a { margin-inline-start: 0.8rem; color: var(--muted-foreground); font-weight: 400; }

.next { margin: 0; text-align: end; }
.small-print { padding-block: 0.5rem 2rem; color: var(--muted-foreground); font-size: 0.85rem; }

@media (max-width: 900px) {
  .masthead { column-gap: 0.3rem; }
  .steps { order: 1; width: 100%; justify-content: space-between; }
}

@media (max-width: 640px) {
  nav { gap: 0; }
  .masthead nav a { gap: 0.25rem; padding: 0.45rem; font-size: 0.8rem; }
  .masthead .name { font-size: 1.05rem; }
  .step-number { width: 1.1rem; height: 1.1rem; font-size: 0.65rem; }
}

/* This leaves room for the three links beside the name. */
@media (max-width: 410px) {
  .seal { display: none; }
}
