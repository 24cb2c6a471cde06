.in-full { display: grid; gap: .5rem; margin-top: .5rem; padding: .75rem 1rem; border-radius: var(--radius); background: var(--muted) }
