.earlier { color: var(--disputed); font-size: 1rem }
