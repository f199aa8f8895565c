.cover { color: var(--cover) }
.badge { margin-inline-start: 0.25rem }
