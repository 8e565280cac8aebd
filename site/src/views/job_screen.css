.bar {
  display: flex;
  flex-wrap: wrap;
  gap: 0 0.75rem;
  align-items: center;
  padding-inline: max(0.5rem, 50% - 35.5rem);
  background: var(--deep-water);
  color: white;
}

h1 {
  flex: 1 1 8rem;
  overflow: hidden;
  margin: 0;
  font-size: 1.1rem;
  text-overflow: ellipsis;
  white-space: nowrap;
}

.back { min-height: 2.75rem; border: 0; background: none; box-shadow: none; color: #8fd8f7 }
.bar :global([role=tablist]) { gap: 0; border: 0; box-shadow: none }

.bar :global([role=tab]) {
  flex: 1;
  justify-content: center;
  min-height: 3.4rem;
  padding-inline: 1.4rem;
  border: 0;
  color: #b5cedb;
  font-size: 1rem;
}

.bar :global([role=tab][aria-selected=true]) { box-shadow: inset 0 -4px #f4b679; color: white }

@media (width < 36rem) {
  .bar :global([role=tablist]) { width: 100% }
  .bar :global([role=tab]) { min-height: 2.6rem }
}

@media print {
  .bar { display: none }
}
