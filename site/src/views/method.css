footer { display: grid; grid-template-columns: repeat(auto-fit, minmax(min(17rem, 100%), 1fr)); gap: 1rem 3rem; padding: 1rem }
h2 { margin: 0 0 0.3rem; font-size: 1.05rem }
p { margin: 0; color: var(--muted-foreground); font-size: 0.8125rem; line-height: 1.55 }
