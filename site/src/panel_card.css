.seats { display: grid; gap: .6rem; margin: 0; padding: 0; list-style: none }
.seats li { display: flex; align-items: center; gap: .6rem; margin: 0 }
.name { flex: 1; min-width: 0; overflow-wrap: anywhere }
.lockout { display: block }
progress { width: 100% }
