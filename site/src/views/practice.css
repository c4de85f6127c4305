/* The grid is as large as it can be without scrolling. */
.practice {
  display: grid;
  grid-template-columns: minmax(0, max(28rem, 100dvh - 8.5rem)) minmax(20rem, 24rem);
  grid-template-rows: auto 1fr;
  grid-template-areas: "play notice" "play side";
  justify-content: center;
  align-items: start;
  column-gap: 2rem;
}

/* Beside the panel, the grid stays put while the rest scrolls. */
.play { grid-area: play; position: sticky; top: 0 }
.side { grid-area: side; display: grid; gap: 1.1rem; padding-top: 1.2rem }

.unreadable { grid-area: notice; margin: 1.2rem 0 0; padding: 0.2rem 0.75rem; border-left: 3px solid var(--amber); background: var(--paper); font-size: 0.9rem }

.drill {
  display: flex;
  align-items: center;
  justify-content: space-between;
  padding: 0.3rem 0.8rem;
  border-radius: 0.5rem;
  background: color-mix(in srgb, var(--yellow-wash) 30%, var(--paper));
  font-size: 0.9rem;
  font-weight: 600;
}

@media (max-width: 820px), (max-height: 520px) {
  .side { padding-top: 0.2rem }
  .unreadable { margin: 0; padding-block: 0; line-height: 1.25 }
  .drill { padding-block: 0 }
  .drill button { min-height: 1.8rem }
}

/* In a narrow window, the grid leaves room under it for the answer, the advice and a hint. */
@media (max-width: 820px) {
  .practice { grid-template: "notice" "play" "side" / minmax(0, 36rem) }
  .play { position: static }
  .play :global(.board) { max-width: max(19rem, 100svh - var(--below, 20.75rem)); margin-inline: auto }
}

/* A taller one has the panel's heading there too. */
@media (min-height: 741px) {
  .play { --below: 23rem }
}

/* If the window is on its side, there's more room for the grid beside all that. */
@media (min-width: 521px) and (max-height: 520px), (min-width: 667px) and (max-width: 820px) and (orientation: landscape) {
  .practice {
    grid-template:
      "board notice" auto
      "board spotlight" auto
      "board side" 1fr
      / min(max(16rem, 100svh - 2.7rem), 100% - 19.6rem) minmax(0, 28rem);
    column-gap: 0.6rem;
  }

  .play { display: contents }
  .play :global(.board) { grid-area: board; position: sticky; top: 0; max-width: none; margin: 0 }
  .play :global(.spotlight) { grid-area: spotlight }
}
