svg { display: block; width: 100%; min-width: 36rem; height: auto }
line { stroke: var(--line) }
text { fill: var(--faint); font-size: 12.5px }
polyline { fill: none; stroke: var(--tone); stroke-linejoin: round; stroke-width: 2.5 }
circle { fill: var(--tone); stroke: var(--panel); stroke-width: 1.5 }
