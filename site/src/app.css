.console { display: flex; flex-direction: column; gap: 0.75rem; max-width: 110rem; margin-inline: auto; padding: 0.75rem 1rem 1rem }

header { display: flex; flex-wrap: wrap; align-items: center; gap: 0.6rem 0.9rem }
.logo { width: 2rem; height: 2rem; color: var(--lantern); stroke-width: 1.5 }
hgroup { flex: 1 1 17rem }
h1 { margin: 0; color: var(--lantern); font-size: 1.35rem; line-height: 1.2 }
hgroup p { margin: 0; color: var(--faint); font-size: 0.85rem }

header :global([role="tablist"]) { margin-right: 1rem; font-size: 1rem }
main :global([role="tabpanel"]) { margin: 0; padding: 0 }
.empty { align-content: center; min-height: 24rem }

/* The screen has whatever height the header, the messages and the groups leave in the window. */
@media (width >= 60rem) {
  .console { min-height: 100dvh }
  main, main :global([role="tabpanel"]) { display: grid; flex: 1; grid-template-columns: minmax(0, 1fr) }
}
