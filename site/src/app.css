.frame { max-width: 80rem; margin-inline: auto; padding: 0 clamp(0.75rem, 2.5vw, 2rem) 3rem }

header { display: flex; flex-wrap: wrap; align-items: center; gap: 0.5rem 2rem; padding-block: 1rem }
hgroup { flex: 1; min-width: 0 }
h1 { font-size: 1.4rem; line-height: 1.15 }
hgroup p { margin: 0; font-family: var(--font-heading); font-size: 1rem; font-style: italic }
.history { display: flex }
.alert { margin-bottom: 1rem }
.screen { margin: 0; padding: 0 }

@media (max-width: 40rem) {
  header { column-gap: 0.5rem }
  h1 { font-size: 1.15rem }
  .screens { order: 1; width: 100% }
}
