.mix { padding-inline: 1.2rem }
h2 { margin: 0; font-family: var(--font-heading); font-size: 1.15rem }
header p { margin: 0 0 0.5rem; color: var(--pencil); font-size: 0.85rem }

ul { display: grid; gap: 0.2rem; margin: 0; padding: 0; list-style: none; font-size: 0.9rem }
li { display: grid; grid-template-columns: 6.2rem auto 1fr 2.3rem; align-items: center; gap: 0.6rem; margin: 0 }
.waiting { color: var(--pencil) }
.chance { text-align: right; font-variant-numeric: tabular-nums }
.joins { grid-column: 2 / -1; text-align: left; font-size: 0.85rem; font-style: italic }

.bar { height: 0.45rem; border-radius: 1rem; background: color-mix(in srgb, var(--rule) 55%, transparent) }
.bar span { display: block; height: 100%; border-radius: inherit; background: var(--blue); transition: width 0.6s }

/* The outcomes differ in shape as well as in color. */
.dots { display: inline-flex; gap: 3px }
.dot { display: inline-block; flex: none; width: 11px; height: 11px; border: 1.5px solid var(--rule); border-radius: 50% }
.quick { border-color: var(--green); background: var(--green) }
.slow { border-color: var(--green); background: linear-gradient(90deg, var(--green) 50%, transparent 50%) }
.helped { border-color: var(--amber); background: linear-gradient(0deg, var(--amber) 50%, transparent 50%) }
.overlooked { border-color: var(--amber); border-radius: 2px }
.missed { border-color: var(--red); border-radius: 2px; background: var(--red) }

/* Forced colors would take these backgrounds away, so they're drawn in the player's own colors. */
@media (forced-colors: active) {
  .bar, .dot { forced-color-adjust: none; --green: CanvasText; --amber: CanvasText; --red: CanvasText; --blue: CanvasText; --rule: GrayText }
  .bar { background: none; outline: 1px solid GrayText }
}
