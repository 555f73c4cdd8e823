.label { display: flex; align-items: center; gap: .6rem; min-width: 13rem; font: 1.05rem/1.3 var(--serif); overflow-wrap: anywhere }
.mark {
  display: inline-flex; align-items: center; gap: .3rem; padding: .2rem .6rem; border-radius: var(--radius);
  color: var(--tone); background: color-mix(in srgb, var(--tone) 11%, transparent); font-weight: 600;
}
.mark.tone-none { background: none; font-weight: 400 }
button:hover .mark { outline: 1px solid var(--tone) }
.majority, .outcomes { color: var(--muted-foreground) }
.majority strong, .outcomes strong { color: var(--tone) }
.outcomes { display: grid }
.split-vote { display: block; white-space: normal }

@media screen and (min-width: 40rem) {
  :global(.crowded) .label { min-width: 11rem }
  :global(.crowded) .mark { padding-inline: .4rem; font-size: .875rem }
  :global(.crowded) .mark :global(svg) { display: none }
  :global(.crowded) .outcomes { white-space: normal; min-width: 7rem }
}
