.tint { stroke-width: 1.6 }
.reason { fill: var(--blue-wash); fill-opacity: 0.3; stroke: var(--blue) }
.opened { fill: color-mix(in srgb, var(--red) 9%, transparent); stroke: var(--red) }
.key { fill: color-mix(in srgb, var(--yellow-wash) 14%, var(--paper)); stroke: var(--amber) }

.home { fill: var(--yellow-wash); fill-opacity: 0.4 }
.cover { fill: var(--blue-wash); fill-opacity: 0.24 }

.ring { fill: var(--green); fill-opacity: 0.1; stroke: var(--green); stroke-width: 2 }

.strike circle { fill: color-mix(in srgb, var(--red) 16%, transparent); stroke: var(--red); stroke-width: 1.3 }
.strike path { stroke: var(--red); stroke-width: 1.4; stroke-linecap: round }

@media (prefers-reduced-motion: no-preference) {
  .wash, .ring { animation: fade-in 0.3s }
  .strike path { stroke-dasharray: 1; animation: draw 0.2s }
}
