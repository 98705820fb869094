.scroller { overflow: auto; scroll-padding: 3rem 0 0 6rem }

@media screen {
  .scroller { max-height: max(34rem, 75vh) }
}

table {
  width: 100%;
  border-collapse: separate;
  border-spacing: 2px;
  font-size: 0.8125rem;
  font-variant-numeric: tabular-nums;
  outline: none;
}

tr { background: none }

th, td {
  height: 1.8rem;
  padding: 0 0.4rem;
  border: 0;
  text-align: right;
  vertical-align: middle;
  white-space: nowrap;
}

th { position: sticky; background: var(--card); box-shadow: 0 0 0 2px var(--card); color: var(--foreground); font-weight: 600 }
th small { display: block; color: var(--muted-foreground); font-size: 0.625rem; font-weight: 400; line-height: 1.1 }
thead th { top: 0; z-index: 2; padding-bottom: 0.2rem }
th:first-child { left: 0; z-index: 1; width: 5.25rem; text-align: left }
thead th:first-child { z-index: 3; color: var(--muted-foreground); font-weight: 400; vertical-align: bottom }

td { position: relative; min-width: 3.1rem; border-radius: 4px; transition: background-color 0.2s, opacity 0.2s }
tfoot :is(th, td) { border-top: 1px solid var(--border); border-radius: 0; font-size: 0.75rem }

.typed { background-color: color-mix(in srgb, var(--counted) calc(var(--share) * 38% + 2%), transparent); font-weight: 600 }
.projected, .estimate { color: light-dark(#78736d, #918c86); font-style: italic; font-weight: 300 }
.missing { outline: 1px dashed var(--input); outline-offset: -1px }
.flagged { box-shadow: inset 0 0 0 1.5px var(--flagged); color: var(--flagged); font-weight: 700 }
.flagged::before { content: "▲" / "Flagged: "; margin-right: 0.2rem; font-size: 0.55rem; vertical-align: 0.1rem }
.flagged.too-low::before { content: "▼" / "Flagged: " }

/* A projection is copied as a blank, or it could be pasted back as a count. This is on the text,
   since a cell that can't be selected loses its column on the clipboard. */
.projected span { -webkit-user-select: none; user-select: none }

.in-intake { background-color: var(--intake-fill) }
.in-month { background-color: var(--month-fill) }
.in-intake.in-month { background: var(--hatching, none), linear-gradient(150deg, var(--intake-fill) 50%, var(--month-fill) 50%) }
.odd { background-color: var(--cell-fill) }
.excluded { --hatching: var(--stripes); background-image: var(--hatching); font-weight: 400; text-decoration: line-through }

td[id] { cursor: cell }
td[aria-selected="true"] { outline: 2px solid var(--muted-foreground); outline-offset: -2px }
table:focus-within td[aria-selected="true"] { outline-color: var(--foreground) }
.scroller:has(table:focus-visible:not([aria-activedescendant])) { outline: 2px solid var(--ring) }

input { position: absolute; inset: 0; width: 100%; height: 100%; min-height: 0; padding: 0 0.3rem; border-radius: 4px; font: inherit; font-style: normal; text-align: right }
