.parts { display: grid; gap: 0.5rem }

.part {
  --tone: var(--blue);
  position: relative;
  display: grid;
  gap: 0.1rem;
  padding: 0.55rem 0.8rem;
  border: 1.5px solid var(--rule);
  border-radius: 0.6rem;
}

.part-mark { --tone: var(--red) }
.part.active { border-color: var(--tone); background: color-mix(in srgb, var(--tone) 6%, transparent) }

.switch { position: static; display: flex; justify-content: start; align-items: center; gap: 0.55rem; background: none; font-weight: 600 }

/* The whole box switches to its part. */
.switch::after { content: ""; position: absolute; inset: 0 }

.number {
  display: grid;
  place-items: center;
  width: 1.4rem;
  height: 1.4rem;
  border: 1.5px solid var(--tone);
  border-radius: 50%;
  color: var(--tone);
  font-size: 0.8rem;
}

.active .number { background: var(--tone); color: var(--paper) }

.part p, .picker { display: flex; align-items: center; min-height: 2.4rem; margin: 0 }
.part p { padding-left: 1.95rem; color: var(--pencil) }
.part .given { color: var(--tone); font-family: var(--font-heading); font-size: 1.2rem; line-height: 1.2 }

.picker { position: relative; gap: 0.3rem }
.picker button { flex: 0 1 2.8rem; min-width: 0; min-height: 2.4rem; padding: 0; border: 1px solid var(--red); background: var(--paper); color: var(--red); font-size: 1.15rem }

.buttons { display: flex; gap: 0.15rem }
.buttons .primary { flex: 1; margin-right: 0.3rem }
.buttons .ghost { padding-inline: 0.6rem }

.notes { display: grid; gap: 0.5rem }
.notes:empty { margin-top: -0.85rem }
.notes p { margin: 0; padding: 0.1rem 0 0.1rem 0.75rem; border-left: 3px solid var(--amber) }
.notes .refusal { border-color: var(--red) }
.so-far { display: flex; align-items: center; justify-content: space-between; gap: 0.5rem }
.singles { margin: 0; padding: 0.1rem 0 0.1rem 0.75rem; border-left: 3px solid var(--green) }
.notes p, .picker, .so-far { scroll-margin-block: 2px }

@media (forced-colors: active) {
  .switch { border: 0 }
  .active .number { border-color: currentColor; background: none; color: inherit }
}
