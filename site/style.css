@import "stet/look";

@palette { color: #0b6a94; gray: cool }

:root {
  --radius: 10px;
  --font-size: 0.9375rem;
  --deep-water: #0c2b3d;
  --water: light-dark(#1a9fd9, #2aa9e0);
  --copper: light-dark(#b8703c, #c98450);
  --red-paint: #d8362a;
  -webkit-tap-highlight-color: transparent;
}

@media screen {
  html, body { background: var(--sidebar) }
}

@media print {
  html, body { background: white }
}

main.flow { max-width: 74rem; padding-top: clamp(0.75rem, 2vw, 1.5rem) }
[role=tabpanel] { margin: 0; padding: 0 }
.card > h2, .card > header h2 { margin: 0; font-size: 1.1rem }
