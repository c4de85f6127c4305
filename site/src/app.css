.desk { max-width: 76rem; margin-inline: auto; padding: 0 1.5rem 1rem }

header { display: flex; align-items: center; gap: 0.7rem; padding-block: 0.7rem }
h1 { margin: 0 auto 0 0; font-size: 1.6rem }
.enter { margin-right: 0.6rem; border: 1px solid var(--rule); background: var(--paper) }

header :global([role="tablist"]) { flex: none; margin: 0 }
main :global([role="tabpanel"]) { margin: 0; padding: 0 }

@media (max-width: 820px), (max-height: 520px) {
  .desk { padding-inline: 0.5rem }
  header { gap: 0.45rem; padding: 0 0.2rem }
  header :global([role="tab"]) { min-height: 2.4rem }
  header img { width: 24px; height: 24px }
  h1 { font-size: 1.05rem; line-height: 1.1 }
}

@media (max-width: 520px) {
  h1 { flex: 1 1 5.6rem }
  .enter { flex: 0 1 auto; min-height: 2rem; margin: 0; padding: 0 0.4rem; line-height: 1; white-space: normal }
}

@media (max-width: 389px) {
  header img { display: none }
  h1 { font-size: 0.9rem }
  .enter { flex-basis: min-content; min-width: 3.9rem }
}
