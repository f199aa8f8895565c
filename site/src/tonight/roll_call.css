.roll-call {
  isolation: isolate;
  overflow: hidden;
  gap: 0.7rem;
  padding-bottom: 7rem;
  background: linear-gradient(#1d1730, #43284a 45%, #93403a 82%, #d9793d);
}

.sample { font-size: 0.85rem; color: #fff6ea }
.lead { max-width: 36rem; font-size: 1.05rem; color: #f1e3d6 }

ul {
  display: grid;
  grid-template-columns: repeat(auto-fill, minmax(9rem, 1fr));
  gap: 0.6rem;
  margin: 1rem 0 0;
  padding: 0;
  list-style: none;
}

li button {
  display: grid;
  align-content: start;
  justify-content: start;
  justify-items: start;
  gap: 0.2rem;
  width: 100%;
  height: 100%;
  padding: 0.8rem;
  border: 1px solid #ffffff2b;
  border-radius: 10px;
  text-align: start;
  overflow-wrap: anywhere;
  background: #1a1226b8;
  transition: translate 120ms, border-color 120ms;
}

li button:hover { translate: 0 -3px; border-color: var(--limelight) }
li strong { margin-top: 0.25rem; font-family: var(--font-heading); font-size: 1.25rem }
li small { color: #dccfc8; line-height: 1.3 }

.who-is-out { display: flex; flex-wrap: wrap; align-items: center; gap: 0.5rem }
.patient { border-color: transparent; border-radius: 2rem; color: var(--destructive); background: var(--destructive-soft) }
.end { margin-inline-start: auto }
