.chart { --hatch: var(--input); position: relative; print-color-adjust: exact }
h3 small { margin-inline-start: 0.3rem; font: 0.85rem var(--font-sans); color: var(--muted-foreground) }

.scroller { --name-width: 4.75rem; overflow-x: auto; scroll-padding-left: var(--name-width) }
.lanes { position: relative; min-width: calc(var(--minutes) * 0.9rem + var(--name-width)) }
.lane { display: flex; height: 2.3rem; border-top: 1px solid var(--border) }
.lane.scenes { height: 3.1rem; border-top: 0 }
.track { position: relative; flex: 1 }

.name {
  position: sticky;
  left: 0;
  z-index: 2;
  width: var(--name-width);
  overflow: hidden;
  font-weight: 600;
  line-height: 2.3rem;
  text-overflow: ellipsis;
  white-space: nowrap;
  background: var(--card);
}

.out .name { color: var(--destructive); text-decoration: line-through }

/* A scene's column runs down from its heading, behind every row. */
.scenes .track { position: absolute; inset: 0 0 0 var(--name-width) }
.scene { position: absolute; inset-block: 0; overflow: hidden; border-left: 1px solid var(--border) }

.scene span {
  display: block;
  max-height: 2.9rem;
  padding-inline: 0.25rem 0.1rem;
  overflow: hidden;
  font-size: 0.7rem;
  line-height: 0.95rem;
  color: var(--muted-foreground);
}

.scene.interval { background: var(--secondary) }
.scene.interval span { max-height: 8rem; margin: 0.25rem auto; padding: 0; white-space: nowrap; writing-mode: vertical-rl }
.scene.cut { background: var(--destructive-soft) }
.scene.cut span { display: grid; justify-items: center; padding: 0; color: var(--destructive) }

.bar, .change { position: absolute; box-sizing: border-box }

.bar {
  inset-block: 0.22rem;
  display: flex;
  align-items: center;
  overflow: hidden;
  border-radius: 5px;
  font-size: 0.7rem;
  line-height: 1.1;
  transition: left 300ms, width 300ms;
}

.bar span { max-height: 2.2em; padding-inline: 0.25rem 0.1rem; overflow: hidden; text-overflow: ellipsis }

.is-own { color: light-dark(#3d342c, #e9dfd2); background: light-dark(#e8dfd1, #443b33); outline: 1px solid var(--card) }
.is-cover { color: white; background: light-dark(#1f6f68, #21786f) }
.is-pencilled { color: var(--cover); background: var(--card); border: 1.5px dashed }
.is-asked { z-index: 1; font-weight: 600; color: #2a1a08; background: var(--limelight); box-shadow: 0 0 0 1px #b9811f, 0 0 10px #f6c26baa }
.is-missing { color: var(--destructive); border: 1px dotted }

/* The underline marks an entrance that's too short for its icon. */
.bar.reading { border-bottom: 4px double }
.reading :global(svg) { flex: none; margin-inline-start: 0.2rem }
.reading.is-cover { background: light-dark(#5b3a9e, #6a48b0) }
.reading.is-pencilled, .readers :global(svg) { color: var(--reading) }

.change { inset-block: 0.7rem; min-width: 3px }
.change, .changing { background: repeating-linear-gradient(135deg, var(--hatch) 0 1.5px, transparent 1.5px 4px) }
.tight { background: var(--chart-1) }

.track :focus-visible { z-index: 1; outline: 2px solid var(--foreground); outline-offset: -2px }

/* The hint takes no room, or its going would move a button that's being pressed. */
.hint { position: absolute; inset: auto 1.25rem 0.1rem; font-size: 0.75rem }
.chart:not(:has(:focus-visible)) .hint { display: none }

.legend { display: flex; flex-wrap: wrap; gap: 0.25rem 0.9rem; margin: 0; padding: 0; list-style: none }
.legend li { display: flex; align-items: center; gap: 0.35rem; margin: 0; font-size: 0.75rem; color: var(--muted-foreground) }
.legend i { width: 1rem; height: 0.7rem; border-radius: 3px }

@media (prefers-reduced-motion: reduce) {
  .bar { transition: none }
}

@media print {
  .lanes { min-width: 0 }
  .bar, .scene span { font-size: 0.5rem }
}
