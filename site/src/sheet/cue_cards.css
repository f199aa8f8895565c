.cue-cards { display: grid; grid-template-columns: repeat(auto-fit, minmax(min(19rem, 100%), 1fr)); align-items: start; gap: 1rem }
ol { margin: 0; padding: 0; list-style: none }
li { display: flex; gap: 0.75rem; margin: 0; padding-block: 0.3rem }
small { display: block; color: var(--muted-foreground) }
.times { flex: none; width: 8.25rem; font-variant-numeric: tabular-nums }
.cover b { color: var(--cover) }
.reading { display: flex; align-items: center; gap: 0.3rem; font-weight: 600; color: var(--reading) }
.reading :global(svg) { flex: none }

.change {
  align-items: center;
  gap: 0.4rem;
  margin-block: 0.15rem;
  padding: 0.15rem 0.5rem;
  border-radius: 6px;
  font-size: 0.8rem;
  color: var(--muted-foreground);
  background: var(--muted);
}

.change.tight { font-weight: 600; color: var(--primary-text); background: var(--selected) }
