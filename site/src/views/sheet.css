.paper, .preview {
  display: block;
  width: 100%;
  user-select: none;
}

text {
  text-anchor: middle;
  dominant-baseline: central;
  font-variant-numeric: lining-nums;
}

.ground { fill: var(--paper) }
.ruling { fill: none; stroke: var(--rule) }
.ruling.heavy { stroke: light-dark(#2b2a28, #8d887c); stroke-width: 2.2 }
.coordinate { fill: var(--pencil); font-size: 11px }
.preview .coordinate { font-size: 15px }

.digit { font-family: "Times New Roman", "Liberation Serif", serif; font-size: 38px }
.printed { fill: var(--ink); font-weight: 700 }
.written, .fresh { fill: var(--blue); font-style: italic }

.mark { fill: var(--pencil); font-size: 14.5px }
.focused .mark { opacity: 0.6 }
.focused .digit { opacity: 0.42 }
.focused .mark.lit { fill: var(--ink); font-weight: 700; opacity: 1 }
.focused .mark.erased { fill: var(--red); font-weight: 700; opacity: 1 }

@container (max-width: 460px) {
  .mark { fill: var(--ink); font-size: 17px }
  .coordinate { font-size: 14px }
}
