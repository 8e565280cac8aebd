/* Each branch runs to the right from its valve, and a riser drops from there to those it feeds. */
.map {
  --fitting: 2.75rem;
  --bore: 12px;
  --indent: clamp(2rem, 5vw, 3.25rem);
  --row: 3.75rem;
  --under-pipe: calc(var(--fitting) / 2 - var(--bore) / 2);
  overflow: auto hidden;
  padding: 0 0 0.75rem;
}

.branch { --contents: var(--water); --wall: var(--copper) }
.branch.dry { --contents: var(--card); --wall: color-mix(in srgb, var(--copper) 45%, var(--card)) }
.run { position: relative; display: grid; align-items: end; min-width: 8rem; min-height: var(--row) }
ul { margin: 0; padding: 0; list-style: none }

/* A long name makes its run taller. That's the grid's first row, so the pipes go by its foot. */
li { position: relative; display: grid; grid-template-columns: minmax(0, 1fr); margin: 0; padding-left: var(--indent) }
li > .branch { display: contents }

.pipe, li::before, li::after {
  content: "";
  position: absolute;
  box-sizing: border-box;
  border: 3px solid var(--wall);
  background: var(--contents);
  transition: background-color 0.4s, border-color 0.4s;
}

.pipe { inset: auto 0 var(--under-pipe) 1.5rem; height: var(--bore); border-radius: 0 6px 6px 0 }

/* The riser. */
li::before {
  inset: -3px auto 0 calc(var(--fitting) / 2 - var(--bore) / 2);
  width: var(--bore);
  border-block-width: 0;
}

li:last-child::before {
  grid-row: 1 / 2;
  bottom: var(--under-pipe);
  border-bottom-width: 3px;
  border-bottom-left-radius: 10px;
}

/* The tee from the riser to a valve. */
li::after {
  grid-row: 1 / 2;
  bottom: var(--under-pipe);
  left: calc(var(--fitting) / 2 + var(--bore) / 2 - 3px);
  width: calc(var(--indent) - 1rem);
  height: var(--bore);
  border-inline-width: 0;
}

.fitting {
  position: absolute;
  bottom: 0;
  z-index: 1;
  display: grid;
  place-content: center;
  width: var(--fitting);
  height: var(--fitting);
  padding: 0;
  border: 3px solid #96712b;
  border-radius: 50%;
  background: radial-gradient(circle at 35% 30%, #f7e5b4, #cfa654);
  color: var(--deep-water);
  font-size: 1.25rem;
}

/* As on a real valve, the handle lies along the pipe when it's open, and across it when it's shut. */
.handle {
  width: 2.1rem;
  height: 0.7rem;
  border-radius: 1rem;
  background: radial-gradient(circle, #fff 2px, transparent 2.5px) #14587a;
  box-shadow: 0 1px 2px #0006;
  transition: rotate 0.25s, background-color 0.25s;
}

[aria-checked=false] .handle { rotate: 90deg; background-color: var(--red-paint) }

/* A seized valve's handle is gray. The fitting doesn't fade, since the pipes would show through. */
.fitting:disabled { opacity: 1 }
:disabled .handle { background-color: #8a8f94 }

.words {
  position: relative;
  display: flex;
  flex-wrap: wrap;
  gap: 0 0.5rem;
  align-items: end;
  margin: 3px 0 calc(var(--under-pipe) + var(--bore) + 3px) calc(var(--fitting) + 0.4rem);
  white-space: nowrap;
}

.words strong { overflow-wrap: anywhere; white-space: normal }
.words em, .loss { color: var(--muted-foreground) }
.seized { color: var(--warning); font-style: italic }
.ruling { display: flex; gap: 0.5rem; align-items: center; margin-left: auto }

.drip {
  position: absolute;
  top: 9px;
  left: 45%;
  width: 9px;
  height: 9px;
  border-radius: 0 50% 50%;
  background: var(--water);
  rotate: 45deg;
}

@keyframes drip {
  0% { scale: 0; translate: 0 -5px }
  55% { scale: 1; translate: 0 1px; opacity: 1 }
  100% { translate: 0 20px; opacity: 0 }
}

@media not (prefers-reduced-motion) {
  .drip { animation: drip 1.2s ease-in infinite }
}

/* A phone has no room for the loss beside the name, so it goes under the pipe. */
@media (width < 36rem) {
  .loss { position: absolute; top: calc(100% + var(--bore) + 3px); right: 0; font-size: 0.75rem }
  .drip { left: 2rem }
  .words em { display: none }
}
