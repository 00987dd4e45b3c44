div.limit { flex-wrap: wrap; margin-top: 0.3rem }
.column { color: var(--soft-ink); overflow-wrap: anywhere }
.hint { margin-block: 0.4rem 0 }
