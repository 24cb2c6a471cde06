.asking { border-color: var(--primary) }
fieldset { display: grid; gap: .5rem }
legend { margin-bottom: .5rem; font-size: 1rem; font-weight: 600 }
.choice { display: flex; align-items: center; gap: .75rem; width: 100%; padding: .625rem .875rem; border: 1px solid var(--border); border-radius: var(--radius); cursor: pointer }
.choice:has(:checked) { border-color: var(--primary); background: var(--accent) }
.choice small { display: block }

.answer { --tone: var(--confirmed); display: grid; grid-template-columns: minmax(0, 1fr); gap: .25rem; padding: .875rem 1rem; border-radius: var(--radius); background: color-mix(in srgb, var(--tone) 11%, transparent) }
.answer.objection { --tone: var(--disputed) }
.answer p { margin: 0 }
.answer > div { margin-top: .375rem }
.answer :global(button) { border: 1px solid var(--tone) }
.answer strong { color: var(--tone) }

.set-aside { display: grid; justify-items: start; gap: .5rem; padding-top: 1rem; border-top: 1px solid var(--border) }
.set-aside p { margin: 0 }
