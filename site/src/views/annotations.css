.caption line { stroke: var(--foreground); stroke-width: 0.7px }
.caption circle { fill: var(--foreground) }
.caption text { fill: var(--soft-ink); font-size: 12.5px; paint-order: stroke; stroke: var(--background); stroke-width: 3px; stroke-linejoin: round }
.caption .title { fill: var(--foreground); font-weight: 700 }
.accented .title { fill: var(--accent-ink) }
.centered { text-anchor: middle }
.flush-right { text-anchor: end }

.still { fill: none; stroke: var(--foreground) }

.spotlight { fill: none; stroke: var(--foreground); stroke-width: 1.5px }

.pin { --tone: var(--accent-ink) }
.pin.decided { --tone: var(--soft-ink) }
.pin circle { fill: var(--tone); stroke: var(--background) }
.pin text { fill: var(--background); font-size: 10.5px; font-weight: 700; text-anchor: middle }
.pin.excluded circle { fill: var(--background); stroke: var(--tone) }
.pin.excluded text { fill: var(--tone) }

.scale path { fill: none; stroke: var(--soft-ink) }
.scale text { fill: var(--soft-ink); font-size: 11px }
