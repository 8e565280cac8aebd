.shares { display: grid; gap: 1rem; margin: 0; padding: 0; list-style: none }
li { --tone: var(--warning-mark); display: flex; flex-wrap: wrap; gap: 0.35rem 0.6rem; align-items: baseline; margin: 0 }
li.leaking { --tone: var(--red-paint) }
strong { flex: 1; overflow-wrap: anywhere }
.amount { margin-left: auto }
.track { display: grid; overflow: hidden; width: 100%; height: 0.8rem; border-radius: 4px; background: var(--secondary) }
.track > div { grid-area: 1 / 1; transition: width 0.4s; print-color-adjust: exact }
.possible { background: repeating-linear-gradient(-45deg, var(--tone) 0 2px, transparent 2px 5px) }
.certain { background: var(--tone) }

@media (width < 36rem) {
  strong { flex-basis: 100%; order: -1 }
}
