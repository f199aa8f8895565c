.scene-row { display: flex; flex: 1; align-items: center; gap: 0.75rem; min-width: 0 }
.scene-row > div { flex: 1; min-width: 0 }
small { display: block; color: var(--muted-foreground) }
.depends { color: var(--primary-text) }
.badge { margin-inline-start: 0.5rem }
