.heading { display: grid; grid-template-columns: minmax(0, 1fr) 6.5rem; gap: 0.75rem }
fieldset, .needs { display: grid; grid-template-columns: minmax(0, 1fr); gap: 0.4rem }
.add { justify-self: start }

.line { display: grid; grid-template-columns: minmax(0, 1fr) auto 4.5rem auto 4.5rem auto; align-items: center; gap: 0.4rem }
.line span { color: var(--muted-foreground) }
.line input, .line select { width: 100%; min-width: 0 }

@media (max-width: 34rem) {
  .line { grid-template-columns: auto 1fr auto 1fr auto; margin-bottom: 0.5rem }
  .line select { grid-column: 1 / -1 }
}
