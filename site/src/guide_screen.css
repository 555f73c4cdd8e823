.principles { display: grid; gap: 1.25rem 2.5rem; grid-template-columns: repeat(auto-fit, minmax(15rem, 1fr)) }
.principles dt { font: 600 1.15rem/1.5 var(--serif); color: var(--foreground) }
.principles dd { margin: 0; color: var(--muted-foreground) }

.welcome > .with-aside { gap: 2rem; margin-block: 1.5rem 2.5rem }
.pitch h1 { font-size: clamp(2rem, 4vw, 2.6rem); line-height: 1.1 }
.pitch p { max-width: 40rem; margin-top: .75rem; font-size: 1.1rem }

@media (min-width: 60rem) {
  .welcome :global(.sign-in) { grid-row: span 2 }
}
