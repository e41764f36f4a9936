/* The map is as wide as it can be while the whole of it fits in the window. */
.crowd { container-type: inline-size; width: 100%; max-width: max(48rem, (100dvh - 21rem) * var(--shape)); margin: auto }

/* The zoom buttons go under the map, beside its key, where they cover no room. */
.crowd :global(.zoomable) { overflow: visible }
.crowd :global(.zoomable-buttons) { inset: 100% 0.75rem auto auto }

.key {
  display: flex;
  flex-wrap: wrap;
  align-items: center;
  gap: 0.1rem 1rem;
  min-height: 2.2rem;
  margin: 0;
  padding: 0 8rem 0 1rem;
  color: var(--faint);
  font-size: 0.8rem;
}

.key li { display: flex; align-items: center; gap: 0.3em; margin: 0 }
.key :global(svg), .trouble :global(svg) { width: 1em; height: 1em }

.trouble {
  display: flex;
  flex: none;
  align-items: center;
  gap: 0.1em;
  padding: 0 0.35em;
  border-radius: 1em;
  background: var(--tone);
  color: var(--night);
  font-size: 0.9em;
  font-style: normal;
}

.summary, .unlisted li { display: flex; align-items: center; gap: 0.35em }
.summary { width: max-content; outline-offset: -1px; cursor: default }

/* The card's words keep their size, however small the map is drawn. */
.crowd :global(.unlisted-card) { --popover-width: max-content }
.unlisted { margin: 0; padding: 0; font-size: 0.9rem; font-style: normal }
.unlisted li { margin: 0; line-height: 1.5 }

.at-door { position: absolute; z-index: 1; translate: -50% }

