/* The buttons stay at the foot of the card, so they don't move between questions. */
.question { grid-template-rows: auto auto 1fr auto; align-content: stretch; gap: 0.7rem; min-height: 20rem }

.reasons { margin: 0; padding: 0; list-style: none; font-size: 1rem; color: #eadfd6 }
.reasons li { margin-block: 0.2rem }

.replies { display: flex; flex-wrap: wrap; gap: 0.5rem }
.replies button { min-height: 2.75rem; padding-inline: 0.7rem; font-size: 1rem }

@media (hover: hover) and (min-width: 40rem) {
  .replies [aria-keyshortcuts]::after {
    content: attr(aria-keyshortcuts) / "";
    padding: 0 0.3rem;
    border: 1px solid;
    border-radius: 4px;
    font-size: 0.7rem;
    line-height: 1.1rem;
    opacity: 0.6;
  }
}

form { max-width: none }
fieldset { display: flex; flex-flow: row wrap; gap: 0.4rem 1.25rem }

@media (max-width: 40rem) {
  .replies button { flex: 1 1 40% }
}
