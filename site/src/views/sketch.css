svg { width: 12rem; align-self: center; overflow: visible }
path { fill: none }
circle, rect, text { fill: var(--ink) }
rect { fill-opacity: 0.8 }
text { font-size: 11px }
.faint { opacity: 0.35 }
.axis { stroke: var(--border); stroke-width: 1.5 }
.line { stroke: var(--ink); stroke-width: 2.5 }
.guide { stroke: var(--muted-foreground); stroke-dasharray: 3 3 }
.measure { stroke: var(--foreground); stroke-width: 1.3 }
.symbol { fill: var(--foreground); font: italic 16px var(--font-heading) }

@media (max-width: 40rem) {
  svg { grid-column: 2 }
}
