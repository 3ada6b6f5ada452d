.board {
  --row-height: 56px;
  --gap-x: clamp(2px, 1cqw, 7px);
  container-type: inline-size;
  display: grid;
  grid-template-columns: auto minmax(0, 1fr);
  font-size: 0.9rem;
  line-height: 1.15;
}

.shifts { display: grid; grid-column: 2; grid-template-columns: repeat(var(--columns), minmax(0, 1fr)); }
.shifts span { margin-inline: var(--gap-x); padding-bottom: 0.3rem; border-bottom: 2px solid var(--rule); font-weight: 700; text-align: center; }

.jobs { grid-column: 1; padding-right: 0.5rem; }
.jobs div { display: grid; align-content: center; height: var(--row-height); white-space: nowrap; }
.jobs span { color: var(--muted-foreground); }

.floor { position: relative; isolation: isolate; }

/* Seats and tags are placed alike, and not by a grid, so that a tag can slide between seats. */
.seat, .tag {
  position: absolute;
  top: calc((var(--row) + 0.17) * var(--row-height));
  left: calc(var(--column) * 100% / var(--columns) + var(--gap-x));
  display: grid;
  place-content: center;
  box-sizing: border-box;
  width: calc(100% / var(--columns) - 2 * var(--gap-x));
  height: calc(0.66 * var(--row-height));
  min-height: 0;
  padding: 0;
  border-radius: 6px;
  text-align: center;
  white-space: nowrap;
}

.seat { border: 1.5px dashed var(--rule); color: var(--muted-foreground); font-size: inherit; cursor: pointer; }
.seat.open { border-color: var(--gain); background: var(--gain-tint); color: var(--gain); font-weight: 700; }
.seat.cut { border: 1.5px solid var(--loss); background: repeating-linear-gradient(135deg, var(--loss-tint) 0 6px, transparent 6px 10px); color: var(--loss); font-weight: 700; }
.seat:hover { outline: 2px solid var(--rule); outline-offset: 1px; }
.seat[aria-pressed="true"], .seat:focus-visible { outline: 2px solid var(--foreground); outline-offset: 2px; }

.tag { border: 1.5px solid var(--rule); background: var(--paper); color: var(--muted-foreground); pointer-events: none; transition: background 0.3s, color 0.3s; }
.tag b { font-weight: 600; }
.tag span { font-size: 0.8em; }
.tag[data-role="you"] { border-color: var(--you); background: var(--you); color: var(--sheet); }
.tag[data-role="open"] { border-color: var(--gain); background: var(--gain-tint); color: var(--gain); }

@container (max-width: 440px) {
  .shifts, .jobs, .floor { font-size: 0.75rem; }
  .jobs { padding-right: 0.15rem; }
}
