.paste { width: min(42rem, 100vw - 1.5rem); max-width: none }

textarea {
  height: 13rem;
  field-sizing: fixed;
  font: 0.8125rem/1.5 ui-monospace, Menlo, Consolas, monospace;
  white-space: pre;
}
