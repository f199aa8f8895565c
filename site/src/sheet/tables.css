.cover { color: var(--cover) }
.badge { margin-inline-start: 0.25rem }
.reading { display: block; color: var(--reading) }
.reading :global(svg) { margin-inline-end: 0.3rem }
