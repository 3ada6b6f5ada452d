.board {
  --row-height: 56px;
  --gap-x: clamp(2px, 1cqw, 7px);
  container-type: inline-size;
  display: grid;
  grid-template-columns: auto minmax(0, 1fr);
  font-size: 0.9rem;
  line-height: 1.05;
}

.shifts {
  display: grid;
  grid-column: 2;
  grid-template-columns: repeat(var(--columns), minmax(0, 1fr));
}

.shifts span {
  display: flex;
  justify-content: center;
  margin-inline: var(--gap-x);
  padding-bottom: 0.3rem;
  border-bottom: 2px solid var(--rule);
  font-weight: 700;
}

.jobs { grid-column: 1; padding-right: 0.5rem; }
.jobs div { display: grid; align-content: center; height: var(--row-height); white-space: nowrap; }
.jobs span { color: var(--muted-foreground); }

.floor { position: relative; isolation: isolate; }

/* Seats and tags are placed alike, and not by a grid, so that a tag can slide between seats. */
.seat, .tag {
  position: absolute;
  top: calc((var(--row) + 0.2) * var(--row-height));
  left: calc(var(--column) * 100% / var(--columns) + var(--gap-x));
  display: grid;
  place-content: center;
  box-sizing: border-box;
  width: calc(100% / var(--columns) - 2 * var(--gap-x));
  height: calc(0.6 * var(--row-height));
  min-height: 0;
  padding: 0;
  border-radius: 6px;
  text-align: center;
  white-space: nowrap;
}

.seat { border: 1.5px dashed var(--rule); color: var(--muted-foreground); font-size: inherit; }
button.seat { cursor: pointer; }
/* A board that plays a story is only a picture. */
.board[aria-hidden] .seat { pointer-events: none; }

.seat.open {
  border-color: var(--gain);
  background: var(--gain-tint);
  color: var(--gain);
  font-weight: 700;
}

.seat.cut {
  border: 1.5px solid var(--loss);
  background: repeating-linear-gradient(135deg, var(--loss-tint) 0 6px, transparent 6px 10px);
  color: var(--loss);
  font-weight: 700;
}

button.seat:hover { outline: 2px solid var(--rule); outline-offset: 1px; }

.seat[aria-pressed="true"], .seat:focus-visible {
  outline: 2px solid var(--foreground);
  outline-offset: 2px;
}

.tag {
  border: 1.5px solid var(--rule);
  background: var(--paper);
  color: var(--muted-foreground);
  pointer-events: none;
  transition: 0.6s ease;
  transition-property: top, left, translate, rotate, background, color;
}

.tag b { font-weight: 600; }
.tag span { font-size: 0.8em; }
.tag[data-role="you"] { border-color: var(--you); background: var(--you); color: var(--sheet); }

.tag[data-role="open"] {
  border-color: var(--gain);
  background: var(--gain-tint);
  color: var(--gain);
}

.tag[data-role="moved"] {
  border-color: var(--moved);
  background: var(--moved-tint);
  color: var(--moved);
}

.tag[data-role="laid_off"] {
  border-color: var(--loss);
  background: var(--loss);
  color: var(--sheet);
}

.tag[data-role="displaced"] {
  border-color: var(--moved);
  background: var(--moved-tint);
  color: var(--moved);
  translate: 12% 62%;
  rotate: 5deg;
  box-shadow: 0 3px 8px #0003;
}

.tag:not([data-role="other"]) { z-index: 2; }

.gate-label { margin-bottom: calc((var(--gate-rows) - 1) * var(--row-height)); }

.gate {
  position: absolute;
  inset: auto 0 0;
  height: calc((var(--gate-rows) - 0.1) * var(--row-height));
  border-top: 2px dotted var(--rule);
}

.arrow { position: absolute; inset: 0; z-index: 1; color: var(--moved); animation: appear 0.6s; }
.arrow[data-role="you"] { color: var(--you); }
.arrow[data-role="laid_off"] { color: var(--loss); }
.arrow svg { width: 100%; height: 100%; overflow: visible; }

.arrow path {
  fill: none;
  stroke: currentColor;
  stroke-width: 2.5;
  vector-effect: non-scaling-stroke;
}

.arrow i {
  position: absolute;
  top: calc(var(--y) * 1% / var(--rows));
  left: calc(var(--x) * 1% / var(--columns));
  width: 13px;
  height: 8px;
  background: currentColor;
  clip-path: polygon(0 0, 100% 0, 50% 100%);
  translate: -50% -100%;
}
.arrow .upward { translate: -50% 0; rotate: 180deg; }

@keyframes appear {
  from { opacity: 0; }
}

@media (prefers-reduced-motion: reduce) {
  .tag, .arrow { transition: none; animation: none; }
}

@container (max-width: 440px) {
  .shifts, .jobs, .floor { font-size: 0.7rem; }
  .jobs { padding-right: 0.15rem; }
}
