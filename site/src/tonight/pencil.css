.pencil { grid-template-rows: auto 1fr auto; align-content: stretch }
ul { margin: 0; padding: 0; list-style: none }
li { display: flex; align-items: baseline; gap: 0.6rem; margin: 0; padding-block: 0.35rem; border-top: 1px dashed var(--border) }
li :global(svg) { flex: none; translate: 0 0.15em; color: var(--muted-foreground) }
.confirmed :global(svg) { color: var(--success) }
.reading { margin-inline-start: auto }
li .reading :global(svg) { color: var(--reading) }
.cut :global(svg) { color: var(--destructive) }

footer { display: grid; justify-items: start; gap: 0.5rem; padding: 0.75rem; border-radius: 10px; background: var(--success-soft) }
