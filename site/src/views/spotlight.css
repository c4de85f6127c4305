.spotlight {
  display: grid;
  grid-template-columns: auto repeat(9, minmax(0, 1fr));
  align-items: center;
  gap: 0.3rem;
  margin: 0.5rem calc(100% * 4 / 562) 0 calc(100% * 18 / 562);
}

span { padding-right: 0.3rem; color: var(--pencil); font-size: 0.85rem }

button { min-width: 0; min-height: 2.3rem; padding: 0; border: 1px solid var(--rule); background: var(--paper) }
button[aria-pressed="true"] { border-color: var(--amber); background: var(--yellow-wash); font-weight: 700 }

.glow { fill: var(--yellow-wash) }
.faint { fill-opacity: 0.3 }
