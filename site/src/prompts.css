.prompt { display: flex; flex-wrap: wrap; align-items: center; justify-content: space-between; gap: .75rem 1.5rem; padding: 1rem 1.25rem; border: 1px solid var(--prompt-border); border-radius: calc(var(--radius) * 1.5); background: var(--prompt) }
p { flex: 1 1 16rem; max-width: none; margin: 0 }
strong { display: block }

@media print { .prompt { display: none } }
