.changes { --gap: .5rem; break-inside: avoid }
.changes p { margin: 0; overflow-wrap: anywhere }
