.inspector {
  display: flex;
  flex-wrap: wrap;
  gap: 0.5rem 1rem;
  align-items: center;
  min-height: 3.5rem;
  padding: 0.5rem 0.75rem;
  border: 1px solid var(--border);
  border-radius: 8px;
  background: var(--muted);
  font-size: 0.8125rem;
}

.inspector:has(.explanation) { position: sticky; bottom: 0.5rem; z-index: 4 }

p { display: grid; flex: 1 1 16rem; margin: 0 }
.row { --gap: 0.35rem }
button[aria-pressed="true"] { border-color: var(--primary); background: var(--primary); color: var(--primary-foreground) }

@media (max-width: 30rem) {
  .row { flex: 1; flex-wrap: nowrap }
  button { flex: 1; height: auto; padding: 0.3rem 0.2rem; font-size: 0.75rem; line-height: 1.15; white-space: normal }
}

@media print {
  .inspector { display: none }
}
