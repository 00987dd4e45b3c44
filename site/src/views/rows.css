samp { font: 0.75rem / 1.4 ui-monospace, "Liberation Mono", monospace; white-space: pre-wrap; overflow-wrap: anywhere }
.struck { color: var(--soft-ink); text-decoration: line-through }
.subject .finding { color: var(--foreground); font-weight: 700 }
.subject .doubtful { color: var(--accent-ink) }
.rows :global(td.wrap) { width: 100%; grid-column: 1 / -1 }
.outside { color: var(--soft-ink); font-size: 0.75rem }
.together input { flex: 1; min-width: 10rem }
.rows :global(tr:has(.chosen)) { --row-background: var(--range-wash) }
