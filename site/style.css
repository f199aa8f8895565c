@import "stet/look";

/* Red dirt on warm paper. */
@palette { color: #b5441f; gray: warm }

:root {
  --font-heading: "Iowan Old Style", "Palatino Linotype", Palatino, Georgia, "Liberation Serif", serif;
  --paper: light-dark(#faf6ef, #171412);
  --dusk: #241b33;
  --limelight: #f6c26b;
  --cover: light-dark(#1a5f59, #8fd8cf);
  --reading: light-dark(#5b3a9e, #cdb8f7);
}

:root, body { background: var(--paper) }
h1, h2, h3 { margin: 0; font-family: var(--font-heading); letter-spacing: 0 }
p { margin: 0 }
h2 { font-size: 1.5rem }
h3 { font-size: 1.2rem }

.eyebrow {
  font-size: 0.75rem;
  font-weight: 600;
  letter-spacing: 0.1em;
  text-transform: uppercase;
  color: var(--primary-text);
}

.panel {
  display: grid;
  grid-template-columns: minmax(0, 1fr);
  align-content: start;
  gap: 0.9rem;
  padding: 1.25rem;
  border: 1px solid var(--border);
  border-radius: 14px;
  background: var(--card);
}

.panel :is(thead, tr) { --row-background: var(--card) }

.panel > header {
  display: flex;
  flex-wrap: wrap;
  align-items: center;
  justify-content: space-between;
  gap: 0.5rem 1.5rem;
}

/* The dark card that holds whatever the stage manager has to look at next. */
.stage {
  position: relative;
  display: grid;
  grid-template-columns: minmax(0, 1fr);
  align-content: start;
  gap: 1rem;
  padding: clamp(1.25rem, 3vw, 2.25rem);
  border-radius: 14px;
  color: #fbf3e6;
  background: radial-gradient(90% 120% at 20% 0%, #54344a, transparent 70%), var(--dusk);
}

.stage h2 { font-size: clamp(1.6rem, 3vw, 2.3rem); line-height: 1.12; outline: none }
.stage .eyebrow, .stage em { color: var(--limelight) }
.stage button.primary { color: #2a1a08; background: var(--limelight); border-color: transparent }
.stage button:not(.primary, .plain) { border-color: #ffffff40; background: #ffffff1c }
.stage button:not(.primary, .plain):hover { background: #ffffff33 }
.stage button.primary:hover { background: #ffd68f }

@media (max-width: 40rem) {
  .panel { padding: 1rem }
  .panel :is(td, th) { min-width: 0; white-space: normal }
}

@media print {
  :root, body { background: none }
  .screen-only { display: none !important }
  .panel { padding: 0; border: 0; break-inside: avoid }
  .stage { padding: 0; color: black; background: none }
  .stage .eyebrow, .stage em { color: inherit }
}
