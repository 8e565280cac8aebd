form { display: flex; flex-flow: row wrap; gap: 0.75rem; align-items: end; max-width: none }
label { flex: 1 1 11rem }
.tick, [role=alert] { width: 100% }
