figure { display: grid; grid-template-columns: minmax(0, 1fr); gap: .375rem; margin: 0; padding-inline-start: 1rem; border-inline-start: 3px solid var(--border) }
figure.objection { border-color: var(--disputed) }
figcaption { display: flex; flex-wrap: wrap; align-items: center; gap: .5rem; margin: 0; color: var(--foreground); font-size: .9375rem }
.note, .objected-to, .taken-down { margin-block: 0; color: var(--muted-foreground); font-size: .9375rem }
.taken-down { font-style: italic }
