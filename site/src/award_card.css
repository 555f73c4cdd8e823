.bars { display: grid; grid-template-columns: fit-content(35%) 1fr auto; column-gap: 1rem; margin: 0; padding: 0; list-style: none }
.bars li { display: grid; grid-column: 1 / -1; grid-template-columns: subgrid; align-items: center; margin: 0; color: var(--muted-foreground) }
.bars li.meets { color: var(--foreground) }
.judge { overflow-wrap: anywhere }
.number { text-align: end }
.number small { display: block }
.track { position: relative; display: flex; align-items: center; align-self: stretch; min-height: 2.1rem }
.bar { height: 1.1rem; min-width: 2px; border-radius: 2px; background: var(--input); opacity: .45 }
.meets .bar { background: var(--primary); opacity: 1 }

/* The rows' pieces join into one line at the award. */
.line { position: absolute; inset-block: 0; margin-inline-start: -1px; border-inline-start: 2px solid light-dark(#c4841d, #f3c060) }
