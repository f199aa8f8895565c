.people { display: flex; flex-wrap: wrap; gap: 0.25rem }
.people button { height: auto; padding: 0.25rem 0.75rem 0.25rem 0.25rem; border-radius: 2rem }
