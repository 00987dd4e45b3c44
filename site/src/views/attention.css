.limits { display: flex; flex-wrap: wrap; gap: 0.4rem 1.5rem; padding-top: 0.6rem; border-top: 1px solid var(--border) }
.limit { color: var(--soft-ink); font-size: 0.82rem }
.limit input { width: 3.2rem; min-height: 1.75rem; padding: 0 0.4rem }
