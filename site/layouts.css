/* Every rule that goes by the window's size is in this file. A window gets just one of three layouts.

     Wide       Over 820 wide and over 520 tall. The grid is beside the panel.
     Sideways   From 521 wide if it's up to 520 tall, and from 667 to 820 wide if it's on its side.
                The grid is beside the panel and the Highlight buttons.
     Stacked    Any other window. The grid is above the panel.

   The last two are "small", and share the compact styles that follow the layouts. Where one layout
   stops, another has to start, so 820, 520 (with 521) and 667 each have to change everywhere in this
   file at once. test/in_sight.py tries both sides of every limit here.

   The views' own sheets come after this one. Nesting a rule in `body` makes it outrank theirs. */

/* The room that the grid leaves for everything else. Each goes with one of the windows in which
   README.md gives the grid's size. If the header or the panel grows, these have to grow too. */
.practice {
  /* Wide: the header and the Highlight buttons. It leaves the grid 664 in a window 800 tall. */
  --wide-room: 8.5rem;

  /* Stacked: the header, the Highlight buttons, the answer and one reply. It leaves the grid 332 in
     a window 664 tall. The panel's heading needs more, unless the window is short and hides it. */
  --stacked-room: calc(20.75rem + var(--heading-room));
  --heading-room: 2.25rem;

  /* Sideways: the header above the grid, which leaves it 332 in a window 375 tall, and the panel
     beside it, which is narrow enough to leave as much in a window 667 wide. */
  --header-room: 2.7rem;
  --panel-room: 19rem;
}

/* Wide. The grid is as large as it can be without scrolling, and stays put while the rest scrolls. */
@media (width > 820px) and (height > 520px) {
  body {
    .practice {
      grid-template:
        "play notice" auto
        "play side" 1fr
        / minmax(0, max(28rem, 100dvh - var(--wide-room))) minmax(20rem, 24rem);
      column-gap: 2rem;
    }

    .play { grid-area: play; position: sticky; top: 0 }
  }
}

/* Sideways. The grid stays put here too. */
@media (width >= 521px) and (height <= 520px),
  (width >= 667px) and (width <= 820px) and (orientation: landscape) {
  body {
    .practice {
      --between: 0.6rem;
      --tallest: max(16rem, 100svh - var(--header-room));
      --widest: calc(100% - var(--panel-room) - var(--between));
      grid-template:
        "board notice" auto
        "board spotlight" auto
        "board side" 1fr
        / min(var(--tallest), var(--widest)) minmax(0, 28rem);
      column-gap: var(--between);
    }

    .play { display: contents }
    .board { grid-area: board; position: sticky; top: 0 }
    .spotlight { grid-area: spotlight }
  }
}

/* Stacked. */
@media (width < 521px),
  (width < 667px) and (height > 520px),
  (width <= 820px) and (orientation: portrait) {
  body {
    .practice { grid-template: "notice" "play" "side" / minmax(0, 36rem) }
    .play { grid-area: play }
    .board { max-width: max(19rem, 100svh - var(--stacked-room)); margin-inline: auto }
  }
}

/* Small, whether sideways or stacked. Everything is compact, so that the replies fit with the grid. */
@media (width <= 820px), (height <= 520px) {
  body {
    .desk { padding-inline: 0.5rem }
    .desk > header { gap: 0.45rem; padding: 0 0.2rem }
    .desk > header [role="tab"] { min-height: 2.4rem }
    .desk > header img { width: 24px; height: 24px }
    h1 { font-size: 1.05rem; line-height: 1.1 }

    .spotlight { gap: 0.2rem; margin: 0.2rem 0 0 }
    .spotlight button { min-height: 2.1rem }

    .side { padding-top: 0.2rem }
    .unreadable { margin: 0; padding-block: 0; line-height: 1.25 }
    .panel { gap: 0.35rem; padding: 0.5rem }
    .panel h2 { font-size: 1.25rem }
    .drill { padding-block: 0 }
    .drill button { min-height: 1.8rem }

    /* Each part of the answer is one row. */
    .parts { gap: 0.25rem }
    .part { grid-template-columns: 7.5rem minmax(0, 1fr); align-items: center; padding: 0 0.15rem 0 0.5rem }
    .part:has(.picker) { grid-template-columns: auto minmax(0, 1fr); column-gap: 0.6rem }
    .part .switch { gap: 0.4rem; min-height: 2.4rem; white-space: nowrap }
    .part p { padding-left: 0; font-size: 0.9rem; line-height: 1.2 }
    .picker { gap: 0.2rem }

    /* A long list of cells is cut short, so as not to push the replies down. The grid shows them all. */
    .part .given { display: -webkit-box; -webkit-box-orient: vertical; -webkit-line-clamp: 2; min-height: 0; overflow: hidden; font-size: 1rem }

    .buttons button { min-height: 2.4rem }
    .notes { gap: 0.2rem; font-size: 0.9rem; line-height: 1.25 }
    .notes:empty { margin-top: -0.35rem } /* This takes back the panel's gap. */
    .notes p, .so-far .singles { padding: 0 0 0 0.5rem }
    .so-far { font-size: 0.9rem }
    .so-far button { min-height: 1.8rem }

    .account { gap: 0.25rem }
    .explanation, .conclusion { font-size: 1.05rem; line-height: 1.25 }
  }
}

/* Small and short. The question is left to the parts' own prompts, and to a screen reader. */
@media (width <= 820px) and (height <= 740px), (height <= 520px) {
  body {
    .panel > h2 { position: absolute; width: 1px; height: 1px; overflow: hidden; clip-path: inset(50%) }
    .practice { --heading-room: 0rem }
  }
}

/* The header is squeezed twice more, to keep it to one row. */
@media (width <= 520px) {
  body {
    h1 { flex: 1 1 5.6rem }
    .enter { flex: 0 1 auto; min-height: 2rem; margin: 0; padding: 0 0.4rem; line-height: 1; white-space: normal }
  }
}

@media (width <= 389px) {
  body {
    .desk > header img { display: none }
    h1 { font-size: 0.9rem }
    .enter { flex-basis: min-content; min-width: 3.9rem }
  }
}

/* The entry box shrinks in two steps. In any small window, its frame tightens and moves to the top. */
@media (width <= 820px), (height <= 520px) {
  body #entry { margin: 0.5rem auto auto; padding: 0.7rem }
}

/* What's in it only has to shrink on a phone, upright or on its side. */
@media (width <= 520px), (height <= 520px) {
  body {
    .entry { gap: 0.6rem }
    .entry h2 { font-size: 1.25rem }
    .entry .fields { gap: 0.3rem }
    .entry .puzzle { height: 7.5rem }
    .entry .erasures { height: 3.4rem }
  }
}

/* On an upright one, the preview comes last, where the keyboard covers nothing else. */
@media (width <= 520px) {
  body {
    .entry { grid-template-columns: minmax(0, 1fr) }
    .entry .preview { max-width: 16rem; margin-inline: auto }
  }
}

@media (height <= 520px) {
  body {
    .entry .puzzle { height: 6.5rem }
    .entry .preview { max-height: calc(100svh - 5rem) }
  }
}
