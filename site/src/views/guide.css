h2, h3 { margin: 0; font-family: var(--font-heading) }
h2 { font-size: 2rem }
h3 { font-size: 1.4rem }
p, figure { margin: 0 }

.introduction { display: grid; gap: 0.4rem; max-width: 46rem; margin-block: 1rem 1.5rem }

.lessons { display: grid; grid-template-columns: repeat(auto-fill, minmax(min(21rem, 100%), 1fr)); gap: 1.2rem }

/* The cards of a row share their inner rows, so that their grids line up. */
.lesson {
  display: grid;
  grid-row: span 4;
  grid-template-rows: subgrid;
  gap: 0.5rem;
  padding: 1rem 1.1rem;
  border: 1px solid var(--rule);
  border-radius: 0.8rem;
  background: var(--paper);
}

figure { container-type: inline-size }
em { color: var(--blue); font-style: normal }
figcaption { margin-top: 0.5rem; color: var(--pencil); font-size: 0.9rem }

footer { display: flex; align-items: center; gap: 0.6rem; padding-top: 0.7rem; border-top: 1px solid var(--rule) }
.tally { margin-right: auto; color: var(--pencil); font-size: 0.9rem }
