.summary { display: grid; grid-template-columns: 6.5rem minmax(0, 1fr); gap: .5rem 1.5rem }
.summary > .stack { --gap: .75rem; align-content: start }
.supporters { color: var(--confirmed); font-size: .875rem; font-weight: 500; line-height: 1.25 }
.supporters strong { font: 600 2.75rem / 1 var(--font-heading) }
.supporters.nobody { color: var(--muted-foreground) }
.disputes, .earlier-objections { --gap: 1rem; margin-top: .25rem; padding-top: 1rem; border-top: 1px solid var(--border) }
h4 { color: var(--disputed) }

@media (width >= 40rem) { .supporters strong { display: block } }
@media (width < 40rem) {
  .summary { grid-template-columns: minmax(0, 1fr) }
  .supporters strong { font-size: 1.75rem }
}
