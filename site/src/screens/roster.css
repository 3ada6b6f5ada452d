.panel { --background: var(--sheet); grid-template-columns: minmax(0, 1fr); }
.you { color: var(--you); }
.wraps { display: block; font-size: 0.85rem; white-space: normal; }
.panel :global(tr:has(.you)) { --row-background: var(--you-tint); }
