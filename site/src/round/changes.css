.panel { --background: var(--sheet); grid-template-columns: minmax(0, 1fr); }
.panel :global(td) { white-space: normal; }
