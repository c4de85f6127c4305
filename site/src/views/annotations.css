.tint { stroke-width: 1.6 }
.reason { fill: var(--blue-wash); fill-opacity: 0.3; stroke: var(--blue) }
.opened { fill: color-mix(in srgb, var(--red) 9%, transparent); stroke: var(--red) }

.strike circle { fill: color-mix(in srgb, var(--red) 16%, transparent); stroke: var(--red); stroke-width: 1.3 }
.strike path { stroke: var(--red); stroke-width: 2; stroke-linecap: round }
