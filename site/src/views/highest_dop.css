div.limit { flex-wrap: wrap; margin-top: 0.3rem }
.column { color: var(--soft-ink); overflow-wrap: anywhere }
.hint { margin-block: 0.4rem 0 }
.spared { margin-top: 0.5rem; font-size: 0.82rem }
.lines { max-height: 8rem; overflow-y: auto }
