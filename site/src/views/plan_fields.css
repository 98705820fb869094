label { gap: 0.15rem; font-size: 0.75rem }
label input { width: 11rem }

.own { field-sizing: content; width: auto; min-width: 7rem; min-height: 1.7rem; padding-block: 0; font-weight: 600; text-align: right }
.own::placeholder { color: var(--muted-foreground); font-style: italic; font-weight: 300 }
