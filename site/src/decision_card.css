.decision { --gap: .6rem; border-top: 4px solid var(--tone); break-inside: avoid }
.decision h2 { display: flex; align-items: center; gap: .6rem; margin: 0 0 .2rem; font-size: 1.75rem }
.decision h2 :global(svg) { flex: none; width: 1.75rem; height: 1.75rem; color: var(--tone) }
.decision > p { margin: 0; font: 1.1rem/1.55 var(--serif); overflow-wrap: anywhere }
.questions { gap: .4rem }

@media (max-width: 40rem) {
  .decision h2 { font-size: 1.35rem }
}
