header { display: flex; flex-wrap: wrap; align-items: center; gap: 0.4rem; padding: 0 0.75rem }
hgroup { flex: 1 1 16rem }
h2 { margin: 0; font-size: 1.25rem; overflow-wrap: anywhere }
.audit { display: flex; align-items: center; gap: 0.45em; margin: 0; color: var(--faint) }
.used-up { margin: 0.15rem 0 0; font-size: 0.88rem; overflow-wrap: anywhere }
.editor { gap: 0.85rem }
.editor :global(.pair) { display: grid; grid-template-columns: repeat(2, minmax(0, 1fr)); gap: 0.6rem }
.editor :global(p) { margin: 0; font-size: 0.88rem }
