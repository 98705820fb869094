section { display: flex; flex-direction: column; gap: 0.4rem }
p { margin: 0; color: var(--muted-foreground); font-size: 0.8125rem; line-height: 1.4 }

ul { display: grid; gap: 0.5rem; margin: 0.25rem 0 0; padding: 0; overflow-y: auto; outline: none }

li {
  display: grid;
  grid-template-columns: 1.9rem 1fr auto;
  gap: 0.35rem 0.6rem;
  align-items: center;
  padding: 0.7rem;
  border-radius: 8px;
  background: color-mix(in srgb, var(--tone) 8%, transparent);
}

small { display: block; color: color-mix(in srgb, var(--tone) 70%, var(--foreground)); font-size: 0.75rem; font-weight: 600 }
h3 { margin: 0; font: 600 0.875rem/1.25 var(--font-sans) }
h3 button { color: inherit; font: inherit; text-align: start; text-decoration: underline; text-decoration-color: var(--tone); white-space: normal }
label { gap: 0.35rem; font-size: 0.75rem }
.detail { grid-column: 1 / -1 }
.mark { color: var(--tone); font-size: 1.2rem; text-align: center }

rect { fill: var(--tone); opacity: 0.22 }
rect.picked { opacity: 1 }
