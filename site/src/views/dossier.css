header { display: flex; align-items: center; gap: 0.7rem }
header > div { flex: 1 }
header :global(.pawn) { font-size: 1.8rem }
h2 { margin: 0; font-size: 1.3rem; line-height: 1.2 }
p { margin: 0; color: var(--faint); font-size: 0.88rem; line-height: 1.4 }
b { color: var(--foreground) }

.verdict { display: grid; gap: 0.3rem; padding: 0.6rem 0.75rem; border-radius: 8px; background: color-mix(in srgb, var(--tone) 13%, var(--panel)) }
h3 { margin: 0; color: var(--tone); font-size: 1.05rem }
details { padding: 0; border: 0; color: var(--faint); font-size: 0.88rem }
summary { padding: 0; font-weight: normal }
details ol { margin: 0.4rem 0 0; padding-left: 2.4em; list-style: decimal }
details li { margin: 0 }
details li::first-letter { text-transform: uppercase }
.risk { color: var(--lantern); white-space: nowrap }

.timeline { display: grid; gap: 0.2rem }
.timeline input { width: 100% }
.timeline .row { --gap: 0.4rem }
.turn { flex: 1; font-variant-numeric: tabular-nums }
.ribbon { display: flex; height: 0.8rem; margin-inline: 0.45rem; overflow: hidden; border-radius: 3px }
.ribbon span { flex-basis: 0; min-width: 2px; background: var(--tone) }

.diary { margin: 0; padding: 0; font-size: 0.85rem; list-style: none }
.diary li { display: flex; gap: 0.5rem; margin: 0; padding: 0.2rem 0.3rem; border-radius: 4px; color: var(--faint) }
.diary small { flex: none; width: 1.6rem; color: var(--faint); text-align: right }
.diary :global(svg) { flex: none; width: 1em; height: 1.5em }
.diary .did { color: var(--foreground) }
.diary .hinted { color: var(--won) }
.diary .fatal { background: #fa718522; color: var(--doomed) }

@media (width < 60rem) {
  .diary { max-height: 20rem; overflow-y: auto }
}
