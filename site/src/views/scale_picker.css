.scales { display: grid; gap: 0.25rem }
button { width: 100%; min-height: 2.75rem; padding-inline: 0.25rem }
[aria-pressed=true] { background: var(--primary); color: var(--primary-foreground) }
