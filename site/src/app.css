.desk { max-width: 76rem; margin-inline: auto; padding: 0 1.5rem 1rem }

header { display: flex; align-items: center; gap: 0.7rem; padding-block: 0.7rem }
h1 { margin: 0 auto 0 0; font-size: 1.6rem }
.enter { margin-right: 0.6rem; border: 1px solid var(--rule); background: var(--paper) }

header :global([role="tablist"]) { flex: none; margin: 0 }
main :global([role="tabpanel"]) { margin: 0; padding: 0 }
