.excerpts { overflow: auto; max-height: 38vh; padding: 1rem; border-radius: var(--radius); background: var(--muted) }
.leaver { display: flex; align-items: start; gap: .75rem; font-weight: normal }
strong .verbatim { margin-block: -.2em }
