.flow-bar {
  display: inline-block;
  width: 10rem;
  padding-bottom: 5px;
  background: linear-gradient(var(--water), var(--water)) left bottom no-repeat;
  print-color-adjust: exact;
}

/* A phone's card has three lines. The cells speak for themselves, so their labels are left off. */
@media screen and (width < 36rem) {
  .readings :global(tr:has(.status)) {
    display: grid;
    grid-template: "number valves status" "number seen seen" "number flow actions" / auto minmax(0, 1fr) auto;
    gap: 0.1rem 0.6rem;
    align-items: baseline;
  }

  .readings :global(tr:has(.status) > *) { display: block; width: auto; min-width: 0; height: auto; margin: 0; padding: 0 }
  .readings :global(td::before) { content: none }
  .readings :global(tr > :nth-child(1)) { grid-area: number }
  .readings :global(tr > :nth-child(2)) { grid-area: valves; font-weight: 600 }
  .readings :global(tr > :nth-child(3)) { grid-area: seen }
  .readings :global(tr > :nth-child(4)) { grid-area: flow }
  .readings :global(tr > :nth-child(5)) { grid-area: status; justify-self: end }
  .readings :global(tr > :nth-child(6)) { grid-area: actions; justify-self: end }
}
