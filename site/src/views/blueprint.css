.scroller { margin-block: auto; overflow-x: auto; scrollbar-width: thin }
.blueprint { container-type: inline-size }

/* With no crowd to make room for, the words can be larger. */
.movable { background: hsl(var(--hue) 24% 20%) }
.movable :global(ul) { margin-top: 0.3em; font-size: 1.1em }
.movable :global(li) { height: 1.6em }
.movable.chosen { outline: 2px solid var(--lantern) }
.movable.held { z-index: 4 }

.cover { position: absolute; inset: 0; width: 100%; height: 100%; min-height: 0; padding: 0; background: none; outline-offset: -2px; cursor: grab }
.cover:hover { background: #ffffff12 }
.errand { inset: 0 -0.3em; width: auto; border-radius: 0.3em; cursor: pointer }
.errand:hover { background: #ffffff22 }
.errand.chosen { box-shadow: 0 0 0 1.5px var(--lantern) }

.vacancy {
  position: absolute;
  display: flex;
  align-items: center;
  justify-content: center;
  gap: 0.3em;
  translate: -50% -50%;
  border: 1px dashed #3b4a63;
  border-radius: 0.7em;
  background: none;
  color: #8292ab;
  font-size: 1em;
}

.vacancy:hover { border-color: var(--lantern); color: var(--lantern) }
