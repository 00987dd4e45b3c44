.inspector { display: flex; flex-direction: column; gap: 0.4rem; padding: 0.5rem 3px 1rem; border-top: 1px solid var(--border) }
header { display: flex; flex-wrap: wrap; align-items: center; gap: 0.3rem 0.5rem }
.when { margin-inline-end: auto; color: var(--soft-ink) }
code { padding: 0.25rem 0.5rem; background: var(--range-wash); font-size: 0.78rem; white-space: pre-wrap; overflow-wrap: anywhere }
p { margin: 0; max-width: none }
