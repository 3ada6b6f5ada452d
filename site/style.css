@import "stet/look";

@palette { color: #1c4a7e; gray: warm; buttons: ink }

/* The colors mean the same on every screen: blue is you, green is a vacancy or a gain, amber is a
   colleague who has to move, and red is a loss. */
:root {
  --font-heading: "Iowan Old Style", "Palatino Linotype", Georgia, "Liberation Serif", serif;
  --font-size: 16px;
  --radius: 6px;
  --paper: light-dark(#faf6ee, #191714);
  --sheet: light-dark(#fffefb, #23201c);
  --rule: light-dark(#ded6c6, #403a32);
  --you: light-dark(#1c4a7e, #93bdf0);
  --you-tint: light-dark(#e6eef8, #1e2d40);
  --gain: light-dark(#1d6b41, #7fd3a2);
  --gain-tint: light-dark(#e3f2e7, #1a3024);
  --moved: light-dark(#875200, #f0c070);
  --moved-tint: light-dark(#fdeec9, #3a2d14);
  --loss: light-dark(#b3321f, #f59a8a);
  --loss-tint: light-dark(#fbe6e1, #3d1f1a);
}

body { background: var(--paper); }
h1, h2 { font-family: var(--font-heading); letter-spacing: -0.01em; }
h1 { font-size: clamp(1.8rem, 4vw, 2.4rem); line-height: 1.1; }
h1:focus { outline: none; }
h2 { font-size: 1.35rem; }

.panel {
  display: grid;
  gap: 1rem;
  align-content: start;
  min-width: 0;
  padding: clamp(0.8rem, 2.5vw, 1.4rem);
  border: 1px solid var(--rule);
  border-radius: 10px;
  background: var(--sheet);
}

.panel > :where(:not(dialog)) { margin-block: 0; }
.panel > figure { margin-inline: 0; }

.pair {
  display: grid;
  grid-template-columns: repeat(auto-fit, minmax(min(100%, 24rem), 1fr));
  gap: 1.25rem;
  align-items: start;
}

.beside-board {
  display: grid;
  grid-template-columns: minmax(0, 1fr);
  gap: 1.25rem;
  align-items: start;
}

@media (min-width: 900px) {
  .beside-board { grid-template-columns: minmax(0, 5fr) minmax(0, 8fr); }
}

.bare-list { margin: 0; padding: 0; list-style: none; }
.figure { font-variant-numeric: tabular-nums; white-space: nowrap; }
.gain { color: var(--gain); }
.loss { color: var(--loss); }

@media print {
  body { background: none; }
  .screen-only { display: none !important; }
}
