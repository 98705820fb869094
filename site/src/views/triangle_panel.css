section { --gap: 0.75rem; grid-template-columns: minmax(0, 1fr) }
select { width: auto }

.key { display: flex; flex-wrap: wrap; gap: 0.25rem 0.8rem; color: var(--muted-foreground); font-size: 0.75rem }
.key span::before { content: ""; display: inline-block; width: 0.8rem; height: 0.8rem; margin-right: 0.3rem; border-radius: 3px; vertical-align: -0.12rem }
.counted::before { background: color-mix(in srgb, var(--counted) 35%, transparent) }
.weak::before { background: var(--intake-fill) }
.bad::before { background: var(--month-fill) }
.odd::before { background: var(--cell-fill) }
.key .flagged::before { content: none }
.flagged b { color: var(--flagged) }
.missing::before { outline: 1px dashed var(--input); outline-offset: -1px }
.left-out::before { background: var(--stripes), var(--input) }
