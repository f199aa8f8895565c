.summary { grid-template-columns: minmax(0, 1fr) auto; align-items: center; gap: 1.5rem 3rem }
.words { display: grid; gap: 1rem }

blockquote {
  max-width: 44rem;
  margin: 0;
  padding: 0;
  border: 0;
  font: italic 1.25rem / 1.4 var(--font-heading);
  color: inherit;
}

dl { display: grid; grid-template-columns: auto auto; gap: 1.1rem 2.5rem; margin: 0 }
dt { font-size: 0.8rem; color: inherit; opacity: 0.8 }
dd { margin: 0; font: 600 2rem / 1.15 var(--font-heading); font-variant-numeric: lining-nums }

.details { display: grid; grid-template-columns: minmax(0, 5fr) minmax(0, 6fr); align-items: start; gap: 1rem }
.beside { display: grid; grid-template-columns: minmax(0, 1fr); gap: 1rem }

.optional h4 { margin: 0 0 0.4rem; font-size: 0.9rem }
.optional .list li small { white-space: normal }

@media (max-width: 64rem) {
  .details { grid-template-columns: minmax(0, 1fr) }
}

@media screen and (max-width: 44rem) {
  .summary { grid-template-columns: minmax(0, 1fr) }
}

@media print {
  .details, .beside { display: block }
  .panel { margin-block: 1.25rem }
}
