section { display: grid; grid-template-columns: repeat(auto-fit, minmax(8rem, 1fr)); gap: 0.5rem 0.75rem; align-content: center; padding-block: 0.75rem }
label { gap: 0.15rem; font-size: 0.75rem }
input, select { width: 100%; min-width: 0 }
input:invalid { border-color: var(--flagged) }
