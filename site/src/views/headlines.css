section { display: grid; align-items: center }
p { color: var(--muted-foreground); font-size: 1rem; text-align: center }
dl { display: grid; gap: 0.9rem; margin: 0 }
dl > div { display: grid; justify-items: start }
dt { color: var(--foreground); font-weight: 600 }
dd { margin: 0 }

.figure { color: var(--primary-text); font: 700 clamp(1.7rem, 3vw, 2.3rem)/1.15 var(--font-heading); font-variant-numeric: lining-nums }
.basis { color: var(--muted-foreground); font-size: 0.8125rem }
.effect { margin-top: 0.3rem; padding: 0.05rem 0.5rem; border-radius: 1rem; background: var(--selected); font-size: 0.75rem; font-weight: 600 }

@media (width < 44rem) {
  dl > div { grid-template-columns: 1fr auto; column-gap: 0.5rem }
  .figure { grid-area: 1 / 2 / 3; align-self: center; font-size: 1.5rem }
  .basis { font-size: 0.75rem }
  .effect { grid-column: 1 / -1 }
}

@media (min-width: 44rem) {
  dl { grid-template-columns: repeat(3, 1fr) }

  /* Room is kept for an effect, so that the grid below doesn't jump at the first exclusion. */
  dl > div { align-content: center; min-height: 6.75rem; padding-left: 0.5rem }
  dl > div + div { padding-left: 1.4rem; border-left: 1px solid var(--border) }
}
