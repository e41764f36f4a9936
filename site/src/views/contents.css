h3 { margin: 0 0 0.35rem; font-size: 1rem }
div { display: flex; flex-wrap: wrap; gap: 0.3rem }
.puzzle { color: var(--lantern) }
.ghost { border: 1px dashed #4a5b78 }
