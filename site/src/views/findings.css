section { display: grid; grid-template-columns: minmax(0, 1fr); gap: 0.45rem }
h2 { display: flex; align-items: center; gap: 0.45rem; margin: 0; color: var(--tone); font-size: 1.1rem }
h2 :global(svg) { width: 1em; height: 1em }

article { display: grid; gap: 0.25rem; padding: 0.5rem 0.7rem; border-radius: 8px; background: var(--raised) }
article header { display: flex; align-items: center; gap: 0.4rem }
h3 { flex: 1; min-width: 0; margin: 0; font-size: 1rem; overflow-wrap: anywhere }
strong { color: var(--tone); font-size: 0.85rem; font-variant-numeric: tabular-nums; white-space: nowrap }
p { margin: 0; color: var(--faint); font-size: 0.85rem; line-height: 1.35 }

.nothing { padding: 0.7rem; border: 1px dashed var(--line); border-radius: 8px }
.make-all { flex: none; background: var(--accent) }
.lesser { color: var(--faint) }
.meter { height: 3px; border-radius: 2px; background: var(--tone); transition: width 0.3s }

.look-ahead { gap: 0.2rem; font-weight: normal }
.look-ahead b { color: var(--lantern) }

article footer { display: flex; flex-wrap: wrap; gap: 0.35rem }
article footer:empty { display: none }
article button:not(.ghost) { max-width: 100%; background: var(--accent); white-space: normal }
article button:not(.ghost, .made):hover, .make-all:hover { background: #435676 }
article .ghost { flex: none; margin: -0.3rem -0.4rem -0.3rem 0 }
article button.made { background: none; color: var(--won); opacity: 1 }
