section { display: grid; grid-template-columns: minmax(0, 1fr); gap: 0.45rem }
h3 { margin: 0; font-size: 1rem }

.door {
  display: grid;
  grid-template-columns: minmax(0, 1fr) 7.8rem auto;
  align-items: center;
  gap: 0.35rem;
  padding: 0.45rem 0.45rem 0.45rem 0.7rem;
  border-radius: 8px;
  background: var(--raised);
}

.door b { overflow-wrap: anywhere }
.door label { grid-column: 1 / -1; grid-template-columns: auto minmax(0, 1fr); align-items: center; gap: 0.6rem; color: var(--faint); font-weight: normal }

.sceneries { display: grid; grid-template-columns: repeat(6, 1fr); justify-items: center; gap: 0.2rem }
.moves { --gap: 0.4rem; color: var(--faint) }
