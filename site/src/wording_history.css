.history { padding: 0; border: 0; font-size: .9375rem }
summary { color: var(--muted-foreground); font-weight: 500 }
li + li { margin-top: .5rem }
