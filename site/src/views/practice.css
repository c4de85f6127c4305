/* site/layouts.css says where the grid and the panel go, in each kind of window. */
.practice { display: grid; justify-content: center; align-items: start }
.side { grid-area: side; display: grid; gap: 1.1rem; padding-top: 1.2rem }

.unreadable { grid-area: notice; margin: 1.2rem 0 0; padding: 0.2rem 0.75rem; border-left: 3px solid var(--amber); background: var(--paper); font-size: 0.9rem }

.drill {
  display: flex;
  align-items: center;
  justify-content: space-between;
  padding: 0.3rem 0.8rem;
  border-radius: 0.5rem;
  background: color-mix(in srgb, var(--yellow-wash) 30%, var(--paper));
  font-size: 0.9rem;
  font-weight: 600;
}
