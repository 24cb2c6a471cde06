.introduction { display: grid; gap: 2rem; padding: clamp(1.25rem, 4vw, 3rem); border-radius: calc(var(--radius) * 2); background: #1c3557; color: #fff }
h1 { max-width: 44rem; font-size: clamp(1.5rem, 4vw, 2.4rem); line-height: 1.2; color: inherit }
ol { display: grid; grid-template-columns: repeat(auto-fit, minmax(13rem, 1fr)); gap: 1rem 2rem; margin: 0; padding: 0; list-style: none }
li { margin: 0; padding-top: .75rem; border-top: 1px solid #ffffff40; color: #d5dfee; counter-increment: step }
li strong { display: block; color: #fff }
li strong::before { content: counter(step) ". "; color: #f2c166 }

.proposal { --gap: .75rem; position: relative }
.proposal:hover { border-color: var(--primary) }
h3 { font: 600 1.3rem / 1.3 var(--font-heading) }
h3 a { text-decoration: none }
h3 a::after { content: ""; position: absolute; inset: 0 }
.excerpt { display: -webkit-box; overflow: hidden; -webkit-box-orient: vertical; -webkit-line-clamp: 2 }
