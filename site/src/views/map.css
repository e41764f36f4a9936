/* The map takes its size from a container round it, since a zoomed picture has to have its own. */
.map { width: 100cqw; user-select: none }
.ground { position: relative; height: 100%; line-height: 1.25 }

.passages { position: absolute; inset: 0; width: 100%; height: 100%; overflow: visible }
polyline { fill: none; stroke: #52637f; stroke-width: 0.45; stroke-linejoin: round }
/* The casing makes one passage cross over another, so that they don't seem to meet. */
.casing { stroke: var(--panel); stroke-width: 1.2 }
.passage.locked { stroke: #8d7f5c; stroke-dasharray: 0.35 0.2 }

/* A passage may run along the map's top or left edge, so its sign keeps half its size from those. */
.door-sign {
  position: absolute;
  top: max(var(--y), 0.8em + 1px);
  left: max(var(--x), 1.3em + 1px);
  z-index: 1;
  display: flex;
  padding: 0.3em;
  translate: -50% -50%;
  border: 1px solid #8d7f5c;
  border-radius: 1em;
  background: var(--night);
  color: var(--lantern);
}

.door-sign :global(svg) { width: 0.95em; height: 0.95em; stroke-width: 2.6 }
.door-sign.one-way { border-color: var(--lantern); background: var(--lantern); color: var(--night) }

.room {
  --hue: 220;
  position: absolute;
  padding: 0.5em 0.65em;
  translate: -50% -50%;
  overflow: hidden;
  border: 1px solid hsl(var(--hue) 22% 32%);
  border-radius: 0.7em;
  background: linear-gradient(hsl(var(--hue) 24% 20%) 60%, hsl(var(--hue) 26% 13%) 60.5%, hsl(var(--hue) 24% 16%));
  box-shadow: 0 0.3em 0.9em #0007;
}

.scenery-market, .scenery-tavern, .scenery-house { --hue: 28 }
.scenery-woods, .scenery-hills { --hue: 150 }
.scenery-harbor, .scenery-boat, .scenery-shore { --hue: 200 }
.scenery-chapel, .scenery-cave, .scenery-tower { --hue: 255 }
.scenery-fire { --hue: 45 }

.watermark {
  position: absolute;
  top: 0.45em;
  right: 0.5em;
  width: 1.6em;
  height: 1.6em;
  color: hsl(var(--hue) 45% 62%);
  stroke-width: 1.5;
}

.room-name { display: flex; align-items: baseline; gap: 0.5em; margin: 0 1.7em 0.15em 0 }
.room-name span { color: #fff; font: 600 1.15em / 1.25 var(--font-heading) }
.room-name small { color: var(--lantern); font-size: 0.75em; letter-spacing: 0.06em; text-transform: uppercase }
.room span { overflow: hidden; text-overflow: ellipsis; white-space: nowrap }

ul { margin: 0; padding: 0; font-size: 0.9em; list-style: none }
li { position: relative; display: flex; align-items: center; gap: 0.35em; height: 1.3em; margin: 0; color: #c3cddc }
li :global(svg) { flex: none; width: 0.95em; height: 0.95em }
.puzzle { color: var(--lantern) }
.hinted { display: flex; flex: none; color: var(--won) }
.more { font-style: italic }
