.paste { width: min(42rem, 100vw - 1.5rem); max-width: none }

[role="status"] { display: grid; gap: 0.4rem; overflow-wrap: anywhere }
[role="status"] p { margin: 0 }

textarea {
  height: 13rem;
  field-sizing: fixed;
  font: 0.8125rem/1.5 ui-monospace, Menlo, Consolas, monospace;
  white-space: pre;
}
