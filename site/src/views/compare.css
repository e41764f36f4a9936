.comparison { display: flex; flex-direction: column; gap: 0.5rem }
header { display: flex; flex-wrap: wrap; align-items: center; gap: 0.2rem 0.6rem }
h2, h3 { margin: 0 }
h2 { flex: 1 0 auto; font-size: 1.25rem }
p, small { margin: 0; color: var(--faint); font-size: 0.85rem }

.legend { display: flex; flex-wrap: wrap; gap: 0 1rem; margin: 0; padding: 0; list-style: none }
.legend li { margin: 0 }
.legend li::before, h3::before {
  display: inline-block;
  width: 0.9rem;
  height: 0.3rem;
  margin-right: 0.4rem;
  border-radius: 2px;
  background: var(--tone);
  vertical-align: middle;
  content: "";
}

.chart { flex: none; width: 100%; max-width: 64rem; margin-inline: auto; overflow-x: auto }

/* Each column is as wide as its figures, so that many groups scroll sideways and none is cut short. */
.figures :global(table) { table-layout: auto }
.figures :global(td) { height: auto; padding-block: 0.25rem }
.figures :global(td:first-child) { min-width: min(15.5rem, 40vw); white-space: normal; overflow-wrap: anywhere }
.of { display: inline-block; min-width: 4.6rem }

article { display: grid; gap: 0.35rem; padding: 0.5rem 0.75rem 0.7rem; border-radius: 8px; background: var(--raised) }
article header small { flex: 1 }
.luck { color: inherit }
h3 { font-size: 1.05rem }
dl { display: grid; grid-template-columns: repeat(4, 1fr); gap: 0; margin: 0 }
dl div { display: flex; flex-direction: column-reverse }
dt { color: var(--faint); font-size: 0.8rem }
dd { margin: 0; color: var(--tone); font: 600 1.4rem / 1.2 var(--font-heading) }
article ul { margin: 0; padding-left: 1.1rem; font-size: 0.88rem; list-style: disc }
article ul:empty { display: none }
article li { margin: 0 }

/* Beside the summaries, the panel takes its height from the window, and the table scrolls in it. */
@media (width >= 60rem) {
  .comparison { contain: size; min-height: 24rem; overflow-y: auto; scrollbar-width: thin }
  .figures { min-height: 10rem; scrollbar-width: thin }
}
