@import "stet/look";

/* This has every rule that goes by the window's size. */
@import "./layouts.css";

@palette { color: #27589c; gray: warm; buttons: ink }

/* The page is a sheet of paper on a desk, marked with a pencil, a red pencil and two highlighters. */
:root {
  --font-size: 15px;
  --font-heading: "Iowan Old Style", "Palatino Linotype", Palatino, Georgia, "Liberation Serif", serif;
  --desk: light-dark(#f3eee2, #1b1a18);
  --paper: light-dark(#fffdf7, #262522);
  --rule: light-dark(#d6cfbf, #46433d);
  --ink: light-dark(#2b2a28, #ece7db);
  --pencil: light-dark(#5f5b54, #b5afa2);
  --blue: light-dark(#27589c, #92bcf5);
  --red: light-dark(#c8362b, #ff8b7d);
  --green: light-dark(#1d7048, #79d3a3);
  --violet: light-dark(#7b3fb0, #cda4f5);
  --amber: light-dark(#b97a0a, #e8b64f);
  --yellow-wash: light-dark(#ffd83d, #d9ae2a80);
  --blue-wash: light-dark(#7db8f5, #4f8fdbaa);
}

html,
body {
  background: var(--desk);
}

.panel {
  display: grid;
  gap: 0.85rem;
  padding: 1.1rem 1.2rem 1.2rem;
  border: 1px solid var(--rule);
  border-radius: 0.8rem;
  background: var(--paper);
}

.panel h2 {
  margin: 0;
  font-family: var(--font-heading);
  font-size: 1.55rem;
}

@keyframes fade-in {
  from { opacity: 0 }
}

/* This draws a path whose pathLength and stroke-dasharray are both 1. */
@keyframes draw {
  from { stroke-dashoffset: 1; stroke-opacity: 0 }
}

/* With forced colors, the look gives a pressed button HighlightText, which needs this behind it. */
@media (forced-colors: active) {
  button[aria-pressed="true"]:not(.cell) { background: Highlight !important }
}
