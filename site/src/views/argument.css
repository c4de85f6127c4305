.green { --pen: var(--green) }
.violet { --pen: var(--violet) }
.blue { --pen: var(--blue) }

path { fill: none; stroke-linecap: round; stroke-linejoin: round }

.strand circle { fill: var(--pen); fill-opacity: 0.13; stroke: var(--pen); stroke-width: 1.6 }
.strand path { stroke: var(--pen); stroke-width: 1.8; opacity: 0.8 }
.arrow { stroke: var(--red); stroke-width: 1.8 }

/* The argument is drawn in the order that it's made: the marks, what joins them, and what follows. */
@media (prefers-reduced-motion: no-preference) {
  .strand circle { animation: fade-in 0.3s 0.1s backwards }
  .strand path { stroke-dasharray: 1; animation: draw 0.45s 0.3s backwards }
  .arrow { stroke-dasharray: 1; animation: draw 0.45s 0.7s backwards }
}
