button {
  display: block;
  width: 100%;
  padding: 0.3rem 0.7rem;
  border-left: 3px solid var(--you);
  border-radius: 0;
  font-size: 0.95rem;
  text-align: start;
  white-space: normal;
  cursor: pointer;
}

button:hover { background: var(--paper); }
button[aria-current] { background: var(--you-tint); }
button.ahead { border-color: var(--rule); color: var(--muted-foreground); }
