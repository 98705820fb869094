.charts { display: grid; grid-template-columns: repeat(auto-fit, minmax(min(19rem, 100%), 1fr)); gap: 1rem }

section { display: grid; grid-template-rows: auto 1fr auto; gap: 0.3rem; break-inside: avoid }
p { margin: 0 0 0.4rem; color: var(--muted-foreground); font-size: 0.8125rem }
svg { width: 100%; overflow: visible }

text { fill: var(--muted-foreground); font-size: 11px }
.x { text-anchor: middle }
.y { text-anchor: end; dominant-baseline: middle }
.note { fill: var(--foreground); font-weight: 600 }

line { stroke: var(--border) }
.cost { stroke: var(--foreground); stroke-dasharray: 4 3 }

polyline { fill: none; stroke-linecap: round; stroke-linejoin: round }
.intake { stroke: var(--muted-foreground); opacity: 0.3 }
.intake.weak { stroke: var(--intake); stroke-width: 1.5; opacity: 1 }
.main { stroke: var(--counted); stroke-width: 3 }
.borrowed { stroke-dasharray: 1 6 }

circle { fill: var(--card); stroke: var(--foreground); stroke-width: 2 }

rect { fill: var(--counted) }
rect.bad { fill: var(--month) }
rect.planned { fill: var(--planned) }
rect.estimate { opacity: 0.35 }
