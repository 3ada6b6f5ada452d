.option {
  flex: 1;
  width: 100%;
  min-width: 0;
  padding: 0.5rem 0.7rem;
  border: 1.5px solid transparent;
  border-radius: var(--radius);
  cursor: pointer;
}

.option:hover { background: var(--paper); }
.option[aria-pressed="true"] { border-color: var(--you); background: var(--you-tint); }
.layoff { border-color: var(--rule); font-weight: 600; text-align: center; }
.hint { font-size: 0.9rem; }
