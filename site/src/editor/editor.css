.editor, .side { display: grid; grid-template-columns: minmax(0, 1fr); gap: 1rem }
.sides { display: grid; grid-template-columns: minmax(0, 6fr) minmax(0, 5fr); align-items: start; gap: 1rem }
.top { display: flex; flex-wrap: wrap; align-items: center; gap: 0.5rem }
.title { flex: 1 1 20rem; height: 3rem; font: 600 1.4rem var(--font-heading) }

@media (max-width: 60rem) {
  .sides { grid-template-columns: minmax(0, 1fr) }
}
