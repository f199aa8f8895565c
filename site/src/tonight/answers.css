ul { display: flex; flex-wrap: wrap; gap: 0.4rem; margin: 0; padding: 0; list-style: none }

li {
  display: flex;
  align-items: center;
  gap: 0.2rem;
  margin: 0;
  padding: 0.1rem 0.2rem 0.1rem 0.75rem;
  border-radius: 1rem;
  background: var(--success-soft);
}

li.refusal { background: var(--secondary) }
li button { flex: none; border-radius: 1rem }
