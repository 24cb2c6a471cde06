.redactions { display: grid; justify-items: start; gap: .25rem; max-width: 46rem; margin-top: .25rem; font-size: .875rem }
ul { display: grid; gap: .5rem; width: 100%; margin: 0; padding: .625rem .75rem; border-radius: var(--radius); background: var(--muted); list-style: none }
li { display: flex; align-items: start; justify-content: space-between; gap: .75rem; margin: 0 }
li p { margin: 0 }
li button { flex: none }
