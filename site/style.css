@import "stet/look";

@palette { color: #f0c674; gray: cool }

:root {
  --font-size: 14px;
  --font-heading: "Iowan Old Style", "Palatino Linotype", Palatino, Georgia, serif;
  --radius: 8px;

  --night: #0e141d;
  --panel: #161e2b;
  --raised: #202b3c;
  --line: #2e3b50;
  --faint: #9aa8bd;
  --lantern: #f3dca4;

  --won: #62d6a0;
  --moving: #7db8f5;
  --stuck: #f7b955;
  --doomed: #fa7185;
  --unknown: #a99fc4;
}

.console table, .console table * { --row-background: var(--panel) }

html, body { background: var(--night) }

/* The look's own parts take their colors from these. */
.dark {
  --background: var(--night);
  --card: var(--panel);
  --popover: var(--raised);
  --muted: var(--raised);
  --secondary: #283549;
  --accent: #33435c;
  --border: var(--line);
  --muted-foreground: var(--faint);
}

h1, h2, h3 { font-family: var(--font-heading) }
button svg { flex: none; width: 1.15em; height: 1.15em }

/* Whatever is drawn for a standing takes its color from --tone. */
.is-won { --tone: var(--won) }
.is-moving { --tone: var(--moving) }
.is-stuck { --tone: var(--stuck) }
.is-doomed { --tone: var(--doomed) }
.is-unknown { --tone: var(--unknown) }

/* And so does whatever is drawn for a group, in a comparison. */
.series-0 { --tone: #b9c4d6 }
.series-1 { --tone: #4fd1e0 }
.series-2 { --tone: #f3dc6b }
.series-3 { --tone: #d89bf5 }
.series-4 { --tone: #a4e36b }
.series-5 { --tone: #ff9d6b }

.panel {
  min-width: 0;
  padding: 1rem;
  border: 1px solid var(--line);
  border-radius: 12px;
  background: var(--panel);
}

/* A wide panel and a narrow one. Side by side, the narrow one scrolls so that both are as tall. */
.workspace { display: grid; grid-template-columns: minmax(0, 1fr); gap: 0.75rem }
.stage { display: flex; flex-direction: column; gap: 0.25rem; padding: 0.75rem 0.4rem 0.5rem }
.side { display: flex; flex-direction: column; padding: 0; outline: none }
.side > footer { padding: 0.6rem 1rem; border-top: 1px solid var(--line) }
.scrolls { display: flex; flex: 1; flex-direction: column; gap: 1rem; padding: 0.85rem 1rem; overflow-y: auto; scrollbar-width: thin }

@media (width >= 60rem) {
  .workspace { grid-template-columns: minmax(0, 1fr) 23rem }
  .side { contain: size }
}
