form { display: flex; flex-flow: row wrap; gap: 0.75rem; align-items: end; max-width: none }
label { flex: 1 1 11rem }
.tick, [role=alert] { width: 100% }

/* The picked row keeps its buttons when the tree loses the focus, so that no touch brings them out. */
div :global([aria-selected=true] .tree-buttons) { display: flex; visibility: visible }
