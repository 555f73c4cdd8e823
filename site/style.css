@import "stet/look";

@palette { color: #27406b; gray: warm }

:root {
  --serif: "Iowan Old Style", Charter, "Palatino Linotype", Georgia, serif;
  --font-heading: var(--serif);
  --font-size: 15px;
  --radius: 6px;
}

.brand { display: flex; align-items: center; gap: .5rem; font: 600 1.15rem var(--serif); text-decoration: none }
.account { display: flex; align-items: center; gap: .5rem; color: inherit; text-decoration: none }
.short-form { max-width: 30rem }

.sign-in { width: 100%; max-width: 24rem; margin-inline: auto }
.signed-out { visibility: hidden }
.sign-in-again { width: 26rem; border: 0; background: none; box-shadow: none }
.sign-in-again[open] { display: grid; gap: 1rem }
.sign-in-again > .row { order: -1 }
.sign-in-again::backdrop { background: var(--background) }
fieldset[name=code] { display: contents }

.with-aside { display: grid; gap: 2rem; grid-template-columns: minmax(0, 1fr); align-items: start }
@media (min-width: 60rem) { .with-aside { grid-template-columns: minmax(0, 1fr) 20rem } }
