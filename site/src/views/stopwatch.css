.meter { display: grid; grid-template-columns: 6rem minmax(0, 1fr); gap: 0.75rem; align-items: start }

.dial {
  display: block;
  width: min(100%, 19rem, 34vh);
  min-width: min(100%, 11rem);
  margin-inline: auto;
  padding: 0;
  border-radius: 50%;
  touch-action: manipulation;
  user-select: none;
  transition: scale 0.08s;
}

.sweeps { --needle-sweep: 0.5s }
.dial:active { scale: 0.96 }
.flow-now { margin: 0; line-height: 2rem; text-align: center }
.flow-now strong { font-size: 1.5rem; vertical-align: top }
.tools { justify-content: center }

.marks {
  display: flex;
  flex-wrap: wrap;
  gap: 0.35rem;
  align-items: center;
  justify-content: center;
  margin: 0;
  padding: 0;
  list-style: none;
}

.latest:not(:has(li)) { display: none }
.marks button { font-variant-numeric: tabular-nums }
.marks [aria-pressed=true] { background: none; color: var(--muted-foreground); text-decoration: line-through }

.spanning {
  padding: 0.2rem 0.6rem;
  border: 1px dashed var(--input);
  border-radius: var(--radius);
  color: var(--muted-foreground);
  font-size: 0.8rem;
}

/* The next step is below the marks here, so a long run scrolls, with its latest marks in view. */
@media (width < 52rem) {
  .latest { display: flex; flex-direction: column-reverse; max-height: 6.5rem; overflow-y: auto }
  .marks { padding-block: 3px }
}
