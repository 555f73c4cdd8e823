@import "stet/look";

@palette { color: #27406b; gray: warm }

:root {
  --serif: "Iowan Old Style", Charter, "Palatino Linotype", Georgia, serif;
  --font-heading: var(--serif);
  --font-size: 15px;
  --radius: 6px;
}

h2 { font: 600 1.3rem/1.25 var(--serif) }

.brand { display: flex; align-items: center; gap: .5rem; font: 600 1.15rem var(--serif); text-decoration: none }
.account { display: flex; align-items: center; gap: .5rem; color: inherit; text-decoration: none }
.account .wide-only { max-width: 20vw; overflow: hidden; text-overflow: ellipsis; white-space: nowrap }
.short-form { max-width: 30rem }

.sign-in { width: 100%; max-width: 24rem; margin-inline: auto }
.signed-out { visibility: hidden }
.sign-in-again { width: 26rem; border: 0; background: none; box-shadow: none }
.sign-in-again[open] { display: grid; gap: 1rem }
.sign-in-again > .row { order: -1 }
.sign-in-again::backdrop { background: var(--background) }
fieldset[name=code] { display: contents }

.with-aside { display: grid; gap: 1.25rem; grid-template-columns: minmax(0, 1fr); align-items: start }
@media (min-width: 60rem) { .with-aside { grid-template-columns: minmax(0, 1fr) 20rem } }

.editor { width: 100%; max-width: 46rem; margin-inline: auto }

.question-number {
  display: inline-grid; place-items: center; flex: none; width: 1.75rem; height: 1.75rem;
  border-radius: 50%; background: var(--muted); font: 600 .9rem var(--serif);
}

/* A radio button whose whole box can be pressed. */
.choices { display: grid; width: 100%; gap: .75rem; grid-template-columns: repeat(auto-fit, minmax(14rem, 1fr)) }
.choice {
  display: flex; align-items: center; gap: .6rem; padding: .6rem .9rem; cursor: pointer;
  border: 1px solid var(--input); border-radius: var(--radius);
}
.choice input { margin: 0 }
.choice small { display: block; color: var(--muted-foreground); font-weight: 400 }
.choice:has(:checked) {
  border-color: var(--tone, var(--primary-text));
  background: color-mix(in srgb, var(--tone, var(--primary-text)) 9%, transparent);
}

h1, .question, .prose, .awaited { overflow-wrap: anywhere }
.byline { --gap: .4rem 1rem; margin-top: .5rem }
.prose { white-space: pre-line; font: 1.1rem/1.55 var(--serif) }
.questions { display: grid; gap: .9rem; margin: 0; padding: 0; list-style: none }
.questions > li { display: flex; align-items: start; gap: .75rem; margin: 0 }
.question { flex: 1; min-width: 0; margin: 0; font: 1.1rem/1.75rem var(--serif) }

/* Whatever favors the appeal has one color, and whatever goes against it has another. */
.tone-yes, .tone-allowed { --tone: light-dark(#0d6b62, #5ccfc1) }
.tone-no, .tone-dismissed { --tone: light-dark(#a23a2a, #f59a88) }
.tone-none, .tone-undecided { --tone: var(--muted-foreground) }
.full-width { width: 100% }
.result { --gap: 1.25rem }
.note { display: grid; grid-template-columns: auto minmax(0, 1fr); gap: .75rem; align-items: start }
.note p { margin: 0 }
.note strong { overflow-wrap: anywhere }
@media (min-width: 40rem) {
  .vote-grid td { padding-block: .6rem }
  .vote-grid tr:has(.conclusions) { --row-background: var(--muted) }
}

/* A large panel's columns are drawn closer, so that nine judges fit a window 1280 wide. */
@media screen and (min-width: 40rem) {
  .vote-grid.crowded :is(th, td):not(:first-child) { padding-inline: .4rem .1rem }
}

@media print {
  .screen-only { display: none }
  .result { print-color-adjust: exact }
  .result > * { break-inside: avoid }

  /* Paper can't scroll, so a question's votes wrap, each under its judge's name. */
  .vote-grid :is(table, tbody) { display: block }
  .vote-grid thead { display: none }
  .vote-grid tr {
    display: grid; grid-template-columns: repeat(auto-fill, minmax(7.5rem, 1fr)); align-items: end;
    padding-block: .4rem; border-top: 1px solid var(--border); break-inside: avoid;
  }
  .vote-grid tr > td { height: auto; padding-block: .25rem; border: 0; background: none; box-shadow: none; white-space: normal }
  .vote-grid td:first-child { grid-column: 1 / -1 }
  .vote-grid td + td::before {
    content: attr(data-label); display: block; overflow-wrap: anywhere;
    color: var(--muted-foreground); font-size: .85rem;
  }
}
