svg { display: block; width: 100%; height: auto; filter: drop-shadow(0 6px 10px #0004) }
.bezel { fill: #c9a04e; stroke: #c9a04e; stroke-width: 9 }
.knurl { fill: none; stroke: #96712b; stroke-dasharray: 1.2 2.779; stroke-width: 6 }
.face { fill: #fcfaf3; stroke: #6f521b; stroke-width: 2.5 }
line { stroke: #6b7880; stroke-width: 1 }
line.major { stroke: var(--deep-water); stroke-width: 2.2 }
line.marked { stroke: var(--red-paint) }
line.marked.major { stroke-width: 3 }
.mark { fill: var(--red-paint); stroke: white; stroke-width: 1.5; stroke-linejoin: round }
.window { fill: var(--deep-water) }
text { text-anchor: middle }
.register { fill: white; font: 700 16px ui-monospace, monospace }
.caption { fill: #41525c; font-size: 8.5px; font-weight: 700 }
.needle { fill: var(--red-paint); transition: rotate var(--needle-sweep, 0s) ease-out }
.hub { fill: #c9a04e; stroke: #6f521b; stroke-width: 1.5 }

@media (prefers-reduced-motion) {
  .needle { transition: none }
}
