small { color: var(--muted-foreground); }

.breaks { outline: none; }
.breaks:empty { display: none; }
.breaks li { padding: 0.7rem 0; border-top: 1px solid var(--rule); }

.entry { display: flex; align-items: center; }
.entry > div { display: grid; flex: 1; gap: 0.1rem; }

.total { color: var(--you); font: 700 3rem / 1 var(--font-heading); }

.neighbors li {
  display: grid;
  grid-template-columns: 2rem 1fr auto;
  gap: 0.3rem;
  padding: 0.35rem 0.6rem;
}

.neighbors .you { border-radius: var(--radius); background: var(--you-tint); color: var(--you); }

.timeline .bar { display: flex; height: 1.6rem; overflow: hidden; border-radius: 4px; }
.timeline .bar span { flex-basis: 0; min-width: 2px; }

.timeline figcaption {
  display: flex;
  flex-wrap: wrap;
  gap: 0 1rem;
  margin-top: 0.4rem;
  font-size: 0.85rem;
}

.timeline i {
  display: inline-block;
  width: 0.7rem;
  height: 0.7rem;
  margin-right: 0.3rem;
  border-radius: 2px;
}

.stretches { font-size: 0.85rem; }

[data-credit="worked"] { background: var(--you); }
[data-credit="kept"] { background: light-dark(#9dbfe6, #47688f); }

[data-credit="lost"] {
  background: repeating-linear-gradient(135deg, var(--loss) 0 3px, var(--loss-tint) 3px 5px);
}
