@import "stet/look";

@palette { color: #24497a; gray: warm }

:root {
  --font-size: 16px;
  --font-heading: Charter, "Bitstream Charter", "Iowan Old Style", Georgia, serif;

  --confirmed: light-dark(#0f7059, #52c7a5);
  --disputed: light-dark(#b4480b, #f5a263);
  --silent: light-dark(#7b8290, #9199a8);
}

main { overflow-wrap: anywhere }
textarea { min-height: 6rem }
dialog.roomy { width: 42rem }
.summary-menu { max-width: min(30rem, 90vw) }
.summary-menu [role=menuitem] { height: auto; padding-block: .5rem; white-space: normal; text-align: start }
form.card.short { max-width: 28rem }

/* Text that a person wrote keeps its line breaks. */
.written { max-width: 46rem; white-space: pre-line }
.summary-text { max-width: 46rem; font: 600 1.3rem / 1.35 var(--font-heading) }
blockquote { margin: 0; color: var(--foreground); font: 1.0625rem / 1.55 var(--font-heading) }

details.aside { padding: 0; border: 0; font-size: .9375rem }
details.aside > summary { width: fit-content; color: var(--muted-foreground); font-weight: 500 }

@media print { .screen-only { display: none } }

.sign-in { width: 100%; max-width: 24rem; margin-inline: auto }
.signed-out { visibility: hidden }
.sign-in-again { width: 26rem; border: 0; background: none; box-shadow: none }
.sign-in-again[open] { display: grid; gap: 1rem }
.sign-in-again > .row { order: -1 }
.sign-in-again::backdrop { background: var(--background) }
fieldset[name=code] { display: contents }
