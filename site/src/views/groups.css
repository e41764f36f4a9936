.strip { display: grid; grid-template-columns: minmax(0, 1fr); gap: 0.75rem }
.cards { display: flex; gap: 0.5rem; overflow-x: auto; scrollbar-width: thin }
.line { display: flex; align-items: center; justify-content: space-between; gap: 0.4rem }
small { color: var(--faint); font-size: 0.82rem }

.group {
  display: grid;
  flex: 0 0 12.5rem;
  grid-template-columns: 100%;
  align-content: center;
  gap: 0.35rem;
  padding: 0.5rem 0.75rem;
  border: 1px solid var(--line);
  border-radius: 12px;
  background: var(--panel);
  outline-offset: -3px;
}

.group:hover { background: var(--raised) }
.group[aria-pressed="true"] { border-color: var(--lantern) }
.group b { font: 600 1.05rem var(--font-heading) }

.bar { display: flex; height: 0.5rem; overflow: hidden; border-radius: 3px }
.bar span { flex-basis: 0; background: var(--tone) }

.tip { align-self: center; max-width: 33rem; margin: 0 0.75rem; color: var(--faint); font-size: 0.88rem }

.tip b { color: var(--lantern); font-weight: normal }

.next { display: grid; gap: 0.2rem; padding: 0.25rem 0.75rem 0.6rem; border: 1px dashed #4a5b78; border-radius: 12px }
.next select { flex: none; width: 8rem }
.next .primary { flex: 1 }
.changes { flex: 1 }
.pending { margin: 0 0 0.5rem; padding-left: 1.1rem; list-style: disc }

@media (width >= 60rem) {
  .strip { grid-template-columns: minmax(0, 1fr) 23rem }
}

@media (width < 40rem) {
  .tip { display: none }
}
