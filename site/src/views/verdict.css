.verdict { display: inline-flex; position: relative; z-index: 1 }
button { background: var(--background); border: 1px solid var(--faint-ink) }
button:first-child { border-start-end-radius: 0; border-end-end-radius: 0 }
button:last-child { border-start-start-radius: 0; border-end-start-radius: 0; margin-inline-start: -1px }
button[aria-pressed="true"] { background: var(--foreground); border-color: var(--foreground); color: var(--background) }
.reason { grid-column: 2 / -1; width: 100% }
