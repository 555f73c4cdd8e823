.currency { max-width: 16rem }
.question-row { display: flex; flex: 1; align-items: start; gap: .6rem }
.question-row > span { margin-top: .125rem }
.question-row > div { flex: 1; min-width: 0 }
.question-row textarea { display: block; width: 100%; min-height: 0; resize: none }
