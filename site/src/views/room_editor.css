section { display: grid; grid-template-columns: minmax(0, 1fr); gap: 0.45rem }
h3 { margin: 0; font-size: 1rem }

.door {
  display: grid;
  grid-template-columns: minmax(0, 1fr) 7.8rem auto;
  align-items: center;
  gap: 0.35rem;
  padding: 0.45rem 0.45rem 0.45rem 0.7rem;
  border-radius: 8px;
  background: var(--raised);
}

.door b { overflow-wrap: anywhere }
.door label { display: flex; grid-column: 1 / -1; align-items: center; gap: 0.6rem; color: var(--faint); font-weight: normal; white-space: nowrap }
.door label :global(select) { flex: 1; min-width: 0 }

.sceneries { display: grid; grid-template-columns: repeat(6, 1fr); justify-items: center; gap: 0.2rem }
.moves { --gap: 0.4rem; color: var(--faint) }
