@import "stet/look";

@palette { color: #24497a; gray: warm }

:root {
  --font-size: 16px;
  --font-heading: Charter, "Bitstream Charter", "Iowan Old Style", Georgia, serif;

  --confirmed: light-dark(#0f7059, #52c7a5);
  --disputed: light-dark(#b4480b, #f5a263);
  --silent: light-dark(#7b8290, #9199a8);
  --prompt: light-dark(#fdf3dc, #2b2413);
  --prompt-border: light-dark(#ecd39c, #5c4a22);
}

main { overflow-wrap: anywhere }
main.flow > header:not(:first-child) { margin-block: 2.25rem 1rem }
article.card > p { margin-block: 0 }
.status { font-size: .875rem; white-space: normal }
textarea { min-height: 6rem }
dialog.roomy { width: 42rem }
.summary-menu [role=menuitem] { max-width: 28rem; height: auto; padding-block: .5rem; white-space: normal; text-align: start }
@media (width >= 48rem) { .comment-table tbody :is(td, th) { padding-block: .625rem; vertical-align: baseline } }
form.card.short { max-width: 28rem }

/* What a person typed is `written` if it keeps its line breaks, and otherwise `verbatim`. It has a
   box to itself, and is cut off just outside its lines, since a letter's accents can stack to any
   height. They can also make it too wide to wrap, so a grid around it needs `minmax(0, 1fr)`. */
.written, .verbatim, .summary-text, .draft dd, .prose-diff p { min-width: 0; overflow: clip }
.written, .draft dd, .prose-diff p { overflow-clip-margin: .2em }
.verbatim, .summary-text { padding: .2em .1em }
:is(span, q).verbatim { display: inline-block; max-width: 100% }
td > span.verbatim { width: max-content; max-width: 14rem; white-space: normal }

/* Each paragraph runs in the direction of its first letter. Unlike dir="auto", this goes paragraph
   by paragraph, and skips a mark. In a rewording it skips the old words. */
.written, .verbatim, .summary-text, .draft dd, .prose-diff :is(p, del), input[type=search] { unicode-bidi: plaintext }

.labeled { display: flex; flex-wrap: wrap; align-items: baseline; gap: .25em .35em }
.written { max-width: 46rem; white-space: pre-line }
.summary-text { max-width: 46rem; margin-inline: -.1em; font: 600 1.3rem / 1.35 var(--font-heading); text-wrap: pretty }
blockquote { margin: 0; padding: 0; border: 0; color: var(--foreground); font: 1.0625rem / 1.55 var(--font-heading) }

details.aside { padding: 0; border: 0; font-size: .9375rem }
details.aside > summary { width: fit-content; min-height: 0; padding-block: .25rem; color: var(--muted-foreground); font-weight: 500 }

/* The desk's tabs sit under a row of links, so they're drawn as a switch to tell the two apart. */
[role=tablist] { gap: .25rem; padding: .25rem; border: 0; border-radius: calc(var(--radius) + .25rem); background: var(--muted); box-shadow: none }
[role=tab] { margin: 0; padding: .375rem .875rem; border: 0; border-radius: var(--radius); box-shadow: none }
[role=tab][aria-selected=true] { background: var(--card); box-shadow: 0 0 0 1px var(--border) }

@media print { nav, .screen-only { display: none } }

.sign-in { width: 100%; max-width: 24rem; margin-inline: auto }
.signed-out { visibility: hidden }
.sign-in-again { width: 26rem; border: 0; background: none; box-shadow: none }
.sign-in-again[open] { display: grid; gap: 1rem }
.sign-in-again > .row { order: -1 }
.sign-in-again::backdrop { background: var(--background) }
fieldset[name=code] { display: contents }
