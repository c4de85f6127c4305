/* The dialog is a widget's element, and not this file's own. */
:global(#entry) { width: 48rem; max-width: calc(100vw - 1rem); max-height: calc(100dvh - 1rem) }

.entry { display: grid; grid-template-columns: minmax(0, 1fr) minmax(0, 1fr); align-items: start; gap: 1.2rem; max-width: none }
.fields { display: grid; gap: 0.4rem }

h2 { margin: 0; font-family: var(--font-heading); font-size: 1.55rem }
p { margin: 0; font-size: 0.9rem; line-height: 1.25 }
.help { color: var(--pencil) }
label { display: inline; font-size: inherit }

/* The boxes don't grow with their text, so that nothing is pushed off a phone's screen. */
textarea { field-sizing: fixed; min-height: 0; resize: none; font-family: ui-monospace, monospace; font-size: 16px; line-height: 1.15; line-break: anywhere }
.erasures { height: 4.6rem; line-break: auto }

/* The offer to bring typing back borrows room from the empty box, so a second tap on it lands there. */
.puzzle { display: flex; flex-direction: column; gap: 0.3rem; height: 13rem }
.puzzle textarea { flex: 1 1 0 }

/* There's room for a refusal, so that the buttons stay where they are. */
[role="alert"] { min-height: 2.25rem }
.problem { padding-left: 0.5rem; border-left: 3px solid var(--red); overflow-wrap: anywhere }

.choices { display: flex; gap: 0.5rem }
.choices button { flex: 1 }
