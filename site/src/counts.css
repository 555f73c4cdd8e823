.verdict {
  display: flex; align-items: center; gap: 1.1rem; padding: 1.25rem 1.5rem;
  border: 1px solid color-mix(in srgb, var(--tone) 35%, transparent); border-radius: var(--radius);
  background: color-mix(in srgb, var(--tone) 9%, var(--card));
}
.verdict.clash {
  --tone: light-dark(#8a5300, #f3c060);
  background: color-mix(in srgb, #f5b32e 18%, var(--card));
}
.verdict :global(svg) { flex: none; width: 2.25rem; height: 2.25rem; color: var(--tone) }
.verdict h2 { margin: 0 0 .2rem; font-size: 1.6rem; color: var(--tone) }
.verdict p { margin: 0 }

.counts { display: grid; gap: 1.25rem; grid-template-columns: repeat(auto-fit, minmax(min(20rem, 100%), 1fr)) }
.counts > section { --gap: .9rem; align-content: start }
.count-heading { display: flex; flex-wrap: wrap; align-items: center; justify-content: space-between; gap: .5rem }
.count-heading h2 { margin: 0 }
.outcome {
  margin: 0; padding: .2rem .8rem; border-radius: var(--radius);
  background: var(--tone); color: var(--card); font: 600 1.15rem/1.5 var(--serif);
}

.finding { min-width: 0 }
.holding { margin: 0; color: var(--muted-foreground); overflow-wrap: anywhere }
.holding strong { color: var(--tone) }
.head-count { flex: none; min-width: 2.25rem; text-align: center; color: var(--tone); font: 600 2.25rem/1.3 var(--serif) }

@media (max-width: 40rem) {
  .verdict { align-items: start; gap: .75rem; padding: 1rem }
  .verdict :global(svg) { width: 1.6rem; height: 1.6rem }
  .verdict h2 { font-size: 1.3rem }
}
