.inspector {
  display: flex;
  flex-wrap: wrap;
  gap: 0.5rem 1rem;
  align-items: center;
  min-height: 3.5rem;
  padding: 0.5rem 0.75rem;
  border-radius: 8px;
  background: var(--muted);
  font-size: 0.8125rem;
}

p { display: grid; flex: 1 1 16rem; margin: 0 }
.row { --gap: 0.35rem }
button[aria-pressed="true"] { border-color: var(--primary); background: var(--primary); color: var(--primary-foreground) }
