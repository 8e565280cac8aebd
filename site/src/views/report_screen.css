.desk, .sheet { display: grid; grid-template-columns: minmax(0, 1fr); gap: 1.4rem; align-items: start }
.sheet { --background: white; background: white; color: var(--foreground) }
h2, dl, dd { margin: 0; overflow-wrap: anywhere }
h2 { font-size: 1.7rem }
header { display: block; margin: 0; padding-bottom: 1rem; border-bottom: 4px solid var(--copper) }

.title {
  display: flex;
  gap: 0.5rem;
  align-items: center;
  margin: 0 0 0.75rem;
  color: var(--primary-text);
  font-size: 1.2rem;
  font-weight: 700;
}

.unconfirmed, .unsealed { margin: -0.7rem 0 0; padding-left: 0.75rem; border-left: 4px solid var(--warning); font-weight: 600; overflow-wrap: anywhere }
.particulars, .waste { display: flex; flex-wrap: wrap; gap: 0.75rem 2.25rem }
.particulars dt, .waste dt { color: var(--muted-foreground); font-size: 0.85rem; font-weight: 400 }
.waste { padding: 1rem 1.25rem; border-radius: var(--radius); background: var(--selected); print-color-adjust: exact }
.waste dd { font-size: 1.3rem; font-weight: 700 }
.remarks { display: flex; flex-direction: column; gap: 0.9rem }
.remarks dt { color: var(--foreground); font-weight: 700 }
.remarks dd { white-space: pre-line }
aside button { width: 100%; min-height: 2.6rem }
dl > div { display: block }

@media screen {
  .sheet { padding: clamp(1rem, 4vw, 2.75rem); border-radius: 4px; box-shadow: 0 2px 14px #0c2b3d22 }
}

@media screen and (width >= 60rem) {
  .desk { grid-template-columns: minmax(0, 1fr) 18rem }
}

@media print {
  aside { display: none }
}
