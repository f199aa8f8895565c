.tonight { display: grid; grid-template-columns: minmax(0, 1fr); gap: 1rem }
.interview { display: grid; grid-template-columns: minmax(0, 1fr) 22rem; gap: 1rem }

@media (max-width: 56rem) {
  .interview { grid-template-columns: minmax(0, 1fr) }
}
