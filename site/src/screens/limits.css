fieldset { display: grid; gap: 0.55rem; margin: 0; padding: 0; border: 0; }
fieldset + fieldset { margin-top: 0.6rem; }
legend { margin-bottom: 0.6rem; padding: 0; font: 700 1.2rem var(--font-heading); }
label small { display: block; color: var(--muted-foreground); font-weight: 400; }
.shifts { display: flex; flex-direction: row; flex-wrap: wrap; gap: 1.2rem; }
.pay { margin: 0; }
.pay strong { color: var(--you); font: 700 1.8rem var(--font-heading); }
