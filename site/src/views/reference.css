.reference {
  display: grid;
  grid-template-columns: repeat(auto-fit, minmax(min(21rem, 100%), 1fr));
  gap: 1.2rem;
  margin-block: 2rem;
}

section { display: grid; align-content: start; gap: 0.6rem; padding-inline: 1.1rem }
h3 { margin: 0; font-family: var(--font-heading); font-size: 1.25rem }
p { margin: 0 }
ul { display: grid; gap: 0.2rem; margin: 0; padding: 0 }
li { display: flex; align-items: center; gap: 0.5rem; margin: 0 }
