.next-step {
  --tone: var(--primary-text);
  display: flex;
  flex-wrap: wrap;
  gap: 0.6rem 1.5rem;
  align-items: center;
  padding: 0.8rem 1.1rem;
  border: 1px solid color-mix(in srgb, var(--tone) 45%, transparent);
  border-radius: calc(var(--radius) * 1.4);
  background: var(--selected);
  overflow-wrap: anywhere;
}

.retest { --tone: var(--warning); background: var(--warning-soft) }
.finished { --tone: var(--success); background: var(--success-soft) }
[role=status] { flex: 1 1 22rem; margin: 0 }
.row { margin: 0 }
h2 { margin: 0 0 0.15rem; color: var(--tone); font-size: 1.3rem }
p { margin: 0 }
.unsealed { margin-top: 0.5rem; padding-left: 0.75rem; border-left: 4px solid var(--warning); font-weight: 600 }
.row:empty { display: none }

button {
  height: auto;
  min-height: 2.75rem;
  padding-block: 0.4rem;
  max-width: 100%;
  border: 0;
  background: var(--tone);
  color: var(--card);
  font-weight: 600;
  white-space: normal;
}

@media (width >= 52rem) {
  /* It's above the dial here, so it keeps its height, and the dial stays under the pointer. */
  .next-step { grid-area: 1 / 1 / 2 / -1; min-height: 6.5rem }
}
