.proposal-header { flex-wrap: nowrap; align-items: start; justify-content: space-between }
.proposal-header .stack { --gap: .5rem; flex: 1 }
.proposal-header a { display: inline-flex; align-items: center; gap: .25rem; font-size: .875rem; text-decoration: none }
h1 { font-size: clamp(1.5rem, 4vw, 2.1rem); line-height: 1.2 }

@media screen { .sections { display: flex; gap: 1.5rem; border-bottom: 1px solid var(--border) } }
.sections a { margin-bottom: -1px; padding-block: .5rem; border-bottom: 2px solid transparent; color: var(--muted-foreground); font-weight: 500; text-decoration: none }
.sections a[aria-current] { border-color: var(--primary-text); color: var(--foreground) }
