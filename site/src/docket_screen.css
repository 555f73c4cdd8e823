.title { font: 600 1.1rem/1.3 var(--serif); overflow-wrap: anywhere }
.date { color: var(--muted-foreground) }

.waiting {
  display: grid; gap: 1rem; grid-template-columns: repeat(auto-fill, minmax(min(19rem, 100%), 1fr));
  padding: 0; list-style: none;
}
.waiting li { display: grid; margin: 0 }
.waiting a { display: grid; gap: .35rem; color: inherit; text-decoration: none }
.waiting a:hover { border-color: var(--primary-text) }
.waiting .title { font-size: 1.25rem }
.next { display: flex; align-items: center; gap: .35rem; margin-top: .4rem; color: var(--primary-text); font-weight: 600 }
