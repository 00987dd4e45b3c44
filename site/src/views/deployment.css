.bounds { display: grid; grid-template-columns: repeat(auto-fit, minmax(10rem, 1fr)); gap: 0.6rem; margin-top: 0.3rem }
.bounds input { width: 100%; min-width: 0 }
.here { --gap: 0.4rem; color: var(--soft-ink); font-size: 0.82rem }
.hint { margin-block: 0.4rem 0 }
