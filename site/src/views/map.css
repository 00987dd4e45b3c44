.map { margin: 0; border-top: 1px solid var(--foreground) }
svg { display: block; width: 100%; height: auto }

/* --hair is one pixel on the screen, however far the map is zoomed. */
path { fill: none; stroke-linecap: round; stroke-linejoin: round; stroke-width: var(--hair) }

.pasted-outline { stroke: var(--faint-ink); stroke-dasharray: 0 calc(4 * var(--hair)); stroke-width: calc(1.3 * var(--hair)) }
.current-outline { fill: var(--accent-wash); stroke: var(--accent-ink); stroke-width: calc(0.8 * var(--hair)) }
.wedge { fill: var(--accent-ink); opacity: 0.25 }
.settled-outline { fill: var(--range-wash); stroke: var(--foreground) }
.steps { stroke: var(--faint-ink); stroke-width: calc(0.6 * var(--hair)) }
.silent-steps { stroke: var(--soft-ink); stroke-dasharray: calc(2 * var(--hair)) calc(3 * var(--hair)) }
.doubtful-steps { stroke: var(--accent-ink); stroke-width: calc(0.6 * var(--hair)) }
.dots { stroke: var(--soft-ink); stroke-width: calc(1.8 * var(--hair)) }
.excluded-dots { stroke: var(--soft-ink); stroke-width: calc(7 * var(--hair)) }
.excluded-dots.hollow { stroke: var(--background); stroke-width: calc(5 * var(--hair)) }

figcaption { display: flex; flex-wrap: wrap; gap: 0.25rem 1.1rem; padding-block: 0.5rem; font-size: 0.78rem; color: var(--soft-ink) }
.key { display: inline-flex; align-items: center; gap: 0.4rem }
.key::before { content: ""; width: 1rem; height: 0.65rem; border: 1px solid }
.key.range::before { background: var(--range-wash); border-color: var(--foreground) }
.key.doubtful::before { background: var(--accent-wash); border-color: var(--accent-ink) }
.key.pasted::before { border-style: dotted }
.key.excluded::before { width: 7px; height: 7px; border-radius: 50% }
