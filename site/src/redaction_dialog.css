.excerpt { overflow: auto; max-height: 24vh; padding: .75rem 1rem; border: 1px solid var(--border); border-radius: var(--radius) }
h3 { margin: 0 0 -.5rem; font: 500 .875rem var(--font-sans) }
form :global(textarea) { min-height: 2.5rem; max-height: 16vh }
