section { --background: var(--card); display: grid; grid-template-columns: minmax(0, 1fr); gap: 0.9rem }
hgroup p { margin: 0.3rem 0 0; color: var(--muted-foreground); font-size: 0.8125rem }

.alert { display: flex; flex-wrap: wrap; gap: 0.5rem 1rem; align-items: center; justify-content: space-between }
.questions { display: flex; flex-wrap: wrap; gap: 0.75rem 2rem; align-items: end }
.no-forecast { color: var(--muted-foreground) }
.download { justify-self: end }

@media print {
  .download, .alert button { display: none }
}
