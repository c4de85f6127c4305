.parts { display: grid; gap: 0.5rem }

.part {
  --tone: var(--blue);
  position: relative;
  display: grid;
  gap: 0.1rem;
  padding: 0.55rem 0.8rem;
  border: 1.5px solid var(--rule);
  border-radius: 0.6rem;
}

.part-mark { --tone: var(--red) }
.part.active { border-color: var(--tone); background: color-mix(in srgb, var(--tone) 6%, transparent) }

.switch { position: static; display: flex; justify-content: start; align-items: center; gap: 0.55rem; background: none; font-weight: 600 }

/* The whole box switches to its part. */
.switch::after { content: ""; position: absolute; inset: 0 }

.number {
  display: grid;
  place-items: center;
  width: 1.4rem;
  height: 1.4rem;
  border: 1.5px solid var(--tone);
  border-radius: 50%;
  color: var(--tone);
  font-size: 0.8rem;
}

.active .number { background: var(--tone); color: var(--paper) }

.part p, .picker { display: flex; align-items: center; min-height: 2.4rem; margin: 0 }
.part p { padding-left: 1.95rem; color: var(--pencil) }
.part .given { color: var(--tone); font-family: var(--font-heading); font-size: 1.2rem; line-height: 1.2 }

.picker { position: relative; gap: 0.3rem }
.picker button { flex: 0 1 2.8rem; min-width: 0; min-height: 2.4rem; padding: 0; border: 1px solid var(--red); background: var(--paper); color: var(--red); font-size: 1.15rem }

.buttons { display: flex; gap: 0.15rem }
.buttons .primary { flex: 1; margin-right: 0.3rem }
.buttons .ghost { padding-inline: 0.6rem }

.notes { display: grid; gap: 0.5rem }
.notes:empty { margin-top: -0.85rem }
.notes p { margin: 0; padding: 0.1rem 0 0.1rem 0.75rem; border-left: 3px solid var(--amber) }
.notes .refusal { border-color: var(--red) }
.so-far { display: flex; align-items: center; justify-content: space-between; gap: 0.5rem }
.singles { margin: 0; padding: 0.1rem 0 0.1rem 0.75rem; border-left: 3px solid var(--green) }
.notes p, .picker, .so-far { scroll-margin-block: 2px }

/* In a small window each part is one row, so that the answer and the replies fit on the screen with the grid. */
@media (max-width: 820px), (max-height: 520px) {
  .parts { gap: 0.25rem }
  .part { grid-template-columns: 7.5rem minmax(0, 1fr); align-items: center; padding: 0 0.15rem 0 0.5rem }
  .part:has(.picker) { grid-template-columns: auto minmax(0, 1fr); column-gap: 0.6rem }
  .switch { gap: 0.4rem; min-height: 2.4rem; white-space: nowrap }
  .part p { padding-left: 0; font-size: 0.9rem; line-height: 1.2 }
  .picker { gap: 0.2rem }
  .buttons button { min-height: 2.4rem }
  .notes { gap: 0.2rem; font-size: 0.9rem; line-height: 1.25 }
  .notes:empty { margin-top: -0.35rem }
  .notes p, .singles { padding: 0 0 0 0.5rem }
  .so-far { font-size: 0.9rem }
  .so-far button { min-height: 1.8rem }

  /* A long list of cells is cut short, so as not to push the replies down. The grid shows them all. */
  .part .given { display: -webkit-box; -webkit-box-orient: vertical; -webkit-line-clamp: 2; min-height: 0; overflow: hidden; font-size: 1rem }
}

/* A short screen leaves the question to the parts' own prompts, and to a screen reader. */
@media (max-width: 820px) and (max-height: 740px), (max-height: 520px) {
  h2 { position: absolute; width: 1px; height: 1px; overflow: hidden; clip-path: inset(50%) }
}

@media (forced-colors: active) {
  .switch { border: 0 }
  .active .number { border-color: currentColor; background: none; color: inherit }
}
