.tally { display: flex; flex-wrap: wrap; gap: 0.5rem 1rem; margin: 0; padding: 0 0.75rem }
.tally > div { display: flex; flex: 1 1 9.5rem; flex-wrap: wrap; align-items: center; column-gap: 0.7rem }
dt { display: flex; flex-basis: 100%; align-items: center; gap: 0.45em; color: var(--faint); white-space: nowrap }
dd { margin: 0 }
.count { color: var(--tone); font: 600 1.9rem / 1.2 var(--font-heading); font-variant-numeric: lining-nums tabular-nums }
.gave-up { display: flex; align-items: center; gap: 0.35em; color: var(--faint); font-size: 0.8rem }

/* On a phone each count shares a line with its label, to leave the screen for the map. */
@media (width < 40rem) {
  .tally { gap: 0.1rem 1rem; font-size: 0.9rem }
  .tally > div { flex: 0 1 auto; flex-wrap: nowrap; gap: 0.4rem }
  dt { flex-basis: auto }
  .count { font-size: 1.25rem }
}
