.pawn { display: inline-block; flex: none; width: 1.15em; height: 1.45em; overflow: visible }
.body { fill: var(--tone); stroke: var(--night); stroke-width: 1.2; transition: fill 0.3s }
.badge-mark { fill: none; stroke: var(--night); stroke-linecap: round; stroke-linejoin: round }
.badge-mark:not([stroke-width]) { stroke-width: 1.7 }

/* Those who have given up stay where they stopped, as outlines. */
.left .body { fill: var(--night); stroke: var(--tone) }
.left .badge-mark { stroke: var(--tone) }
