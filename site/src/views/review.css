p { margin: 0 }
.explanation, .conclusion { font-family: var(--font-heading); font-size: 1.15rem; line-height: 1.4 }
.conclusion { color: var(--red) }
