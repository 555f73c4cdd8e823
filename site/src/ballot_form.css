/* Chromium saves which element a tab is scrolled to, and that could give a conclusion away. */
:global(body):has(.ballot) { overflow-anchor: none }

.questions > li { flex-wrap: wrap; padding-top: .9rem; border-top: 1px solid var(--border) }
.question { flex-basis: 14rem }
.answers { display: flex; gap: .5rem }
.answers .choice { padding: .35rem .9rem .35rem .7rem; gap: .45rem }
.amount input { max-width: 14rem }

.conclusion {
  padding: .75rem 1rem; border-radius: var(--radius); font: 1.1rem/1.4 var(--serif);
  background: color-mix(in srgb, var(--tone) 9%, transparent);
}
.conclusion strong, .conclusion.tone-none { color: var(--tone) }

.sealed { display: flex; align-items: center; gap: .5rem; color: var(--primary-text); font-weight: 600 }
.desk { justify-content: space-between; padding-inline: .25rem }

@media (max-width: 40rem) {
  .answers { width: 100% }
  .answers .choice { flex: 1; padding-block: .6rem }
}
