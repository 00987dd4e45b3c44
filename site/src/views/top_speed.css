input[type="range"] { flex: 1; width: 6rem; min-width: 0; margin-inline: 0.5rem; filter: grayscale(1) }

.speeds { display: block; width: 100%; height: auto; margin-top: 0.4rem; overflow: visible }
text { fill: var(--soft-ink); font-size: 10px }
line { stroke: var(--faint-ink); stroke-width: 0.8px }
.grid { stroke: var(--border) }
.over { stroke: var(--accent-ink); stroke-width: 1.2px }
.top { stroke: var(--foreground); stroke-dasharray: 4 3 }
.hint { margin-block: 0.4rem 0 }

@media (max-width: 32rem) {
  input[type="range"] { flex-basis: 100%; order: 1; margin-inline: 0 }
  text { font-size: 14px }
}
