.round { font-size: 1.75rem }
.first-vote, .second-vote { --gap: 1.25rem }

@media print {
  hgroup { break-after: avoid }
}
