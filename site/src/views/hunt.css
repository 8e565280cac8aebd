.hunt { display: grid; grid-template-columns: minmax(0, 1fr); gap: 1rem }
.practice { margin: 0 0 0.75rem; color: var(--muted-foreground) }
.across { grid-column: 1 / -1 }
.hunt > section { --gap: 0.75rem; align-content: start }

@media (width < 52rem) {
  .hunt > [aria-label=Meter] { --gap: 0.5rem }
}

@media (width >= 52rem) {
  .hunt { grid-template-columns: 27rem minmax(0, 1fr) }
}

header { --gap: 0 1rem; justify-content: space-between; margin: 0 }
