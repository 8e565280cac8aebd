.scales { display: grid; gap: 0.25rem }
button { width: 100%; min-height: 2.75rem; padding-inline: 0.25rem }
[aria-pressed=true] { background: var(--primary); color: var(--primary-foreground) }
.offer { margin: 0; color: var(--primary-text); text-align: center }

.offer button {
  padding-block: 0.2rem;
  border: 1px solid;
  background: var(--selected);
  color: inherit;
  line-height: 1.15;
  white-space: normal;
}
