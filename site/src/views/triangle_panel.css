section { --gap: 0.75rem; grid-template-columns: minmax(0, 1fr) }
select { width: auto }
