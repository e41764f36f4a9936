.walker {
  position: absolute;
  z-index: 2;
  top: -0.75em;
  left: -0.58em;
  display: flex;
  width: auto;
  min-height: 0;
  padding: 0;
  background: none;
  font-size: 1em;
  transition: translate var(--stride) ease-in-out, opacity 0.2s;
}

.walker :global(.pawn) { width: 1.15em; height: 1.45em; transition: scale 0.15s }
.walker:hover :global(.pawn), .followed :global(.pawn) { scale: 1.5 }
.walker:has(.bubble) { z-index: 3 }
.dimmed { opacity: 0.35 }

/* A bubble leans toward the middle of the map, so that it isn't cut off at the edge. */
.bubble {
  position: absolute;
  bottom: calc(100% + 0.55em);
  left: 50%;
  padding: 0.1em 0.55em;
  translate: calc(-1 * var(--lean));
  border-radius: 0.7em;
  background: #fdf6e3;
  color: var(--night);
  font: italic 0.85em / 1.4 var(--font-heading);
  white-space: nowrap;
  pointer-events: none;
}

.bubble::after {
  position: absolute;
  top: 100%;
  left: calc(var(--lean) - 0.3em);
  border: 0.3em solid transparent;
  border-top-color: #fdf6e3;
  content: "";
}

.idea { position: absolute; bottom: 100%; left: 0.1em; width: 0.95em; height: 0.95em; color: var(--won) }

@media (prefers-reduced-motion: reduce) {
  .walker { transition: none }
}
