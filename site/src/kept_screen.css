h1, .proposal-title { font-size: clamp(1.5rem, 4vw, 2.1rem); line-height: 1.2 }
.proposal-title { font-family: var(--font-heading) }
.ended { max-width: none; margin-top: .25rem; padding-top: 1rem; border-top: 1px solid var(--border) }
