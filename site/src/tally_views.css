.bubble { flex: none; width: var(--bubble-size, 1.5rem); height: var(--bubble-size, 1.5rem); border-radius: 50% 50% 50% 12%; print-color-adjust: exact; forced-color-adjust: none }
.confirmed { background: var(--confirmed) }
.disputed { border-radius: 18% 18% 18% 0; background: var(--disputed) }
.unanswered { border: 2px solid var(--silent) }
.unsummarized { border: 2px dotted var(--silent) }

.bubbles { display: flex; flex-wrap: wrap; gap: calc(var(--bubble-size, 1.5rem) / 4) }
.bubbles.crowded { --bubble-size: .625rem }
.tally-line { --bubble-size: 1rem; display: flex; flex-wrap: wrap; align-items: center; gap: .375rem .75rem }

.figures { --bubble-size: .875rem; display: grid; grid-template-columns: repeat(4, 1fr); gap: 1rem; margin: 0 }
dt { display: flex; align-items: center; gap: .375rem; color: var(--foreground); font-size: .875rem; font-weight: 500 }
dd { margin: 0; line-height: 1.25 }
.figure { font: 600 2.25rem / 1.2 var(--font-heading) }

@media (width < 40rem) { .figures { grid-template-columns: auto auto; column-gap: .5rem } }
