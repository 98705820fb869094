section { --background: var(--card); display: grid; grid-template-columns: minmax(0, 1fr); gap: 0.3rem }
p { margin: 0 0 0.4rem; color: var(--muted-foreground); font-size: 0.8125rem }
input { width: 7rem; min-height: 1.7rem; padding-block: 0; text-align: right }
.estimate, input::placeholder { color: var(--muted-foreground); font-style: italic }
.when { justify-content: center; min-width: 7.5rem; margin-left: 0.4rem }
.warning { margin-left: 0.5rem }
