.board { position: relative; container-type: inline-size }

/* This lies exactly over the sheet's grid, which is inset in its viewBox to leave room for labels. */
.cells {
  position: absolute;
  inset: calc(100% * 18 / 562) calc(100% * 4 / 562) calc(100% * 4 / 562) calc(100% * 18 / 562);
  display: grid;
  grid-template: repeat(9, minmax(0, 1fr)) / repeat(9, minmax(0, 1fr));
}

.cell {
  display: grid;
  grid-template: repeat(3, 30%) / repeat(3, 30%);
  place-content: center;
  place-items: stretch;
  gap: 0;
  min-width: 0;
  min-height: 0;
  padding: 0;
  border: 0;
  border-radius: 2px;
  background: none;
  outline-offset: -2px;
  touch-action: manipulation;
}

.target { border-radius: 50% }
.digit-1 { grid-area: 1 / 1 }
.digit-2 { grid-area: 1 / 2 }
.digit-3 { grid-area: 1 / 3 }
.digit-4 { grid-area: 2 / 1 }
.digit-5 { grid-area: 2 / 2 }
.digit-6 { grid-area: 2 / 3 }
.digit-7 { grid-area: 3 / 1 }
.digit-8 { grid-area: 3 / 2 }
.digit-9 { grid-area: 3 / 3 }

@media (hover: hover) {
  .cell:hover { background: color-mix(in srgb, var(--blue) 7%, transparent) }
  .erasing .target:hover { box-shadow: 0 0 0 1.5px var(--red) }
}

@media (pointer: coarse) {
  .target { pointer-events: none }
}
