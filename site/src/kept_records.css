.kept { padding: .75rem 1rem; border-radius: var(--radius); background: var(--muted); font-size: .9375rem }
ol { display: flex; flex-wrap: wrap; gap: .25rem 1.5rem; max-width: none; margin: .25rem 0 0; padding: 0; list-style-position: inside }
li { margin: 0 }
