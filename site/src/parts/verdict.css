/* It has room for two lines, so that the board doesn't jump as posts are chosen. */
.verdict {
  display: block;
  box-sizing: content-box;
  min-height: 2lh;
  padding: 0.6rem 0.8rem;
  border-radius: var(--radius);
  background: var(--paper);
  font-size: 0.95rem;
}

@media (max-width: 640px) {
  .verdict { min-height: 3lh; }
}
