/* The grid is as large as it can be without scrolling. */
.practice {
  display: grid;
  grid-template-columns: minmax(0, max(28rem, 100dvh - 8.5rem)) minmax(20rem, 24rem);
  justify-content: center;
  align-items: start;
  gap: 2rem;
}

.side { display: grid; gap: 1.1rem; padding-top: 1.2rem }

.unreadable { width: fit-content; margin: 0 auto 0.3rem; padding: 0.2rem 0.75rem; border-left: 3px solid var(--amber); background: var(--paper); font-size: 0.9rem }

.drill {
  display: flex;
  align-items: center;
  justify-content: space-between;
  padding: 0.3rem 0.8rem;
  border-radius: 0.5rem;
  background: color-mix(in srgb, var(--yellow-wash) 30%, var(--paper));
  font-size: 0.9rem;
  font-weight: 600;
}

@media (max-width: 820px) {
  .practice { grid-template-columns: minmax(0, 36rem); gap: 0.6rem }
  .side { padding-top: 0 }
}
