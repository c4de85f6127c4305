p { margin: 0 }
.explanation, .conclusion { font-family: var(--font-heading); font-size: 1.15rem; line-height: 1.4 }
.conclusion { color: var(--red) }

.account { display: grid; gap: 0.55rem }
.verdict { display: flex; align-items: center; gap: 0.4rem; color: var(--pencil); font-weight: 600 }
.verdict.found { color: var(--green) }

.onward { display: flex; gap: 0.5rem; scroll-margin-block: 2px }
.onward button { flex: 1 }

.ways { display: flex; flex-wrap: wrap; gap: 0.35rem }
.ways p { flex-basis: 100%; color: var(--pencil); font-size: 0.9rem }
.ways button { border: 1px solid var(--rule); border-radius: 1rem; background: none }
.ways [aria-pressed="true"] { border-color: var(--amber); background: color-mix(in srgb, var(--yellow-wash) 35%, var(--paper)) }
