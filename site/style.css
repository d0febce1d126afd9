@import "stet/look";

/* The red earth of the northern rangelands. */
@palette { color: #a3431f; gray: warm }

.sign-in { width: 100%; max-width: 24rem; margin-inline: auto }
.signed-out { visibility: hidden }
.sign-in-again { width: 26rem; border: 0; background: none; box-shadow: none }
.sign-in-again[open] { display: grid; gap: 1rem }
.sign-in-again > .row { order: -1 }
.sign-in-again::backdrop { background: var(--background) }
fieldset[name=code] { display: contents }

:root {
  --font-heading: "Iowan Old Style", Charter, Georgia, "Noto Serif", serif;
  --font-size: 16px;
  --sand: light-dark(#f9e6c8, #3a2617);
  --on-sand: light-dark(#5e4632, #dcc6ad);
}

.brand { font-family: var(--font-heading) }
.account { text-decoration: none }
.short-form { max-width: 28rem }
.columns { align-items: start }
main { overflow-wrap: anywhere }
main section { border-top-width: 1px; border-top-color: var(--border) }
main section h2:not(.eyebrow) { font-family: var(--font-heading); font-size: 1.35rem }
article.card :is(h2, h3, p) { margin-block: 0 }
.titled { display: grid }
.long-form { max-width: 46rem }

/* The texts that travel there and back. */
.passage { font: 1.2rem/1.7 var(--font-heading); white-space: pre-wrap }
textarea.passage { min-height: 10rem }
.eyebrow {
  font: 600 0.75rem/1.5 var(--font-sans);
  letter-spacing: 0.08em;
  text-transform: uppercase;
  color: var(--muted-foreground);
}
.note { padding-inline-start: 0.75rem; border-inline-start: 3px solid var(--border); white-space: pre-wrap }

/* Each kind of flag has its own underline, so that none depends on color alone. */
mark[class] {
  padding: 0.05em 0.15em;
  border-radius: 0.2em;
  color: inherit;
  text-underline-offset: 0.25em;
  box-decoration-break: clone;
}
.mark-kept { background: light-dark(#dcedd0, #2b4424) }
.mark-missing { background: light-dark(#ffd3cc, #6b2620); text-decoration: underline wavy light-dark(#b3261e, #ff9b90) }
.mark-added { background: light-dark(#ffe39b, #5c4510); text-decoration: underline double light-dark(#8a5a00, #f2c14e) }
.mark-changed { background: light-dark(#e5d9fa, #43336b); text-decoration: underline dashed light-dark(#5b3aa8, #c3aefc) }

.pair { display: grid; grid-template-columns: repeat(auto-fit, minmax(min(20rem, 100%), 1fr)); gap: 1rem }
.pair > * { align-content: start }
.flags { display: flex; flex-wrap: wrap; gap: 0.5rem; padding: 0; list-style: none }
.flags li { margin: 0; padding: 0.5rem 0.875rem; border: 1px solid var(--border); border-radius: var(--radius); background: var(--card) }
.flags mark { font-weight: 600 }
.badge { white-space: nowrap; text-decoration: none }
a.badge:hover { text-decoration: underline }
.badge.neutral { background: none; color: var(--muted-foreground) }
.badge.ready { background: light-dark(#e5d9fa, #43336b); color: light-dark(#4a2d8f, #d9cbfd) }
.badge.in-check { background: light-dark(#dceaf7, #1d3850); color: light-dark(#17507f, #a9d2f5) }

/* Two badges stand one above the other where they'd squeeze the name beside them. */
.badges { display: inline-flex; flex-wrap: wrap; gap: 0.25rem }
.list .badges { flex-direction: column; align-items: end }
@media (max-width: 40rem) {
  .queue .badges { flex-direction: column; align-items: end }
}

/* A list of work, in which each row is a link. */
.queue { display: grid; gap: 0.5rem; padding: 0; list-style: none }
.queue li { margin: 0 }
.queue a {
  display: flex;
  align-items: center;
  gap: 0.75rem;
  padding: 0.75rem 1rem;
  border: 1px solid var(--border);
  border-radius: var(--radius);
  background: var(--card);
  color: inherit;
  text-decoration: none;
}
.queue a:hover { border-color: var(--primary) }
.queue .titled { flex: 1; min-width: 0 }
.queue .note { margin: 0.25rem 0 0 }
.one-line { overflow: hidden; text-overflow: ellipsis; white-space: nowrap }

.rendering { background: var(--muted); box-shadow: none }
.decision form { display: flex; flex-direction: column; align-items: stretch; max-width: 46rem }
.decision footer { margin-top: auto }

/* The phrasebook's languages are large enough for a thumb. */
[role=tablist] { flex-wrap: wrap; gap: 0.5rem; border: 0; box-shadow: none }
[role=tab] { margin: 0; padding: 0.5rem 1.125rem; border: 1px solid var(--border); border-radius: 2rem; background: var(--card); box-shadow: none }
[role=tab]::after { display: none }
[role=tab][aria-selected=true] { border-color: var(--primary); background: var(--primary); color: var(--primary-foreground) }
