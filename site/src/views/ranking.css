li { --tone: var(--accent-ink); grid-template-columns: 1.35rem minmax(0, 1fr) 6rem auto }
li.decided { --tone: var(--soft-ink) }

.place { display: grid; place-content: center; aspect-ratio: 1; border: 1px solid var(--tone); border-radius: 50%; background: var(--tone); color: var(--background); font-size: 0.75rem; font-weight: 700; line-height: 1 }
.excluded .place { background: none; color: var(--tone) }

.added { color: var(--tone); font-size: 0.82rem; font-weight: 700 }
.bar { height: 4px; margin-top: 2px; background: var(--tone) }

.left { grid-column: 2 / -1; margin: 0 }

@media (max-width: 32rem) {
  li { grid-template-columns: 1.35rem minmax(0, 1fr) auto }
  .subject { grid-column: 2 / -1 }
  .added { grid-column: 2 }
}
