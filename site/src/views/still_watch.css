.watch { --gap: 0.5rem; padding: 0.75rem; border-radius: var(--radius); background: var(--selected); text-align: center }
.row button { flex: 1 }
.begin { display: grid; gap: 0.15rem; text-align: center }
.begin button, progress { width: 100% }
button { min-height: 2.6rem }
