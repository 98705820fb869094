dl { display: grid; grid-template-columns: repeat(auto-fit, minmax(min(9rem, 100%), 1fr)); gap: 0.75rem 1.5rem; margin: 0 }
dt { color: var(--foreground); font-weight: 600 }
dd { margin: 0 }

.total { font: 700 1.6rem/1.2 var(--font-heading); font-variant-numeric: lining-nums; overflow-wrap: anywhere }
.note, p { color: var(--muted-foreground); font-size: 0.8125rem }
p { margin: 0.6rem 0 0 }
