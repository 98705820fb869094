# Subscriber Retention Triangle

Paste how many customers from each sign-up month were still paying one, two or more months later.
The page estimates survival at each age, fills the empty half of the triangle in lighter type, and
says whether unusual losses run along a row (a weak intake) or a diagonal (a bad calendar month).
Exclude what won't happen again, and the projected subscribers, revenue and time to repay
advertising follow. There is no server, and your work stays in your browser.

It is written in Stet, whose pages are experimental. It has only been tried in Chromium.

    stet run --watch    # serves the page; needs Node 22.15 or later
    stet test           # some of the tests need Chromium
    stet prove
    stet release        # writes the site to site/dist

## Using it

It opens on an invented example. **Paste your counts** takes cells from a spreadsheet, or a CSV file,
spanning up to 120 months. Columns may be ages or calendar months, and one may be the ad spend.

    Month,   Sign-ups, 1,   2
    2026-01, 500,      410, 365
    2026-02, 620,      498
    2026-03, 580

A column is the ad spend only if its whole heading is "Ad spend", "Spend", "Ad cost", "Advertising",
"Advertising spend", "Advertising cost" or "Marketing spend". Case, outer spaces and a final "($)",
"(€)" or "(£)" are ignored. A table with two such columns is refused, naming both. Any other column
whose heading has "spend", "cost" or "advert" in it is left out wherever it stands, and never
becomes counts. Before you accept a table, the dialog names its ad spend column and every column
that is left out.

If a column is headed "Sign-ups", then one such as "Marketing" or "Notes", whose heading has no
number or month, is left out wherever it stands too. Otherwise it is left out only once the ages or
months have begun. Before them it is taken for the sign-ups, as "Customers" would be, and the table
is refused if two columns disagree on those.

Beside "Sign-ups", months under "Month", "Sign-up month", "Signed up" or "Cohort" are the sign-up
months, wherever they stand. With no such heading, a column of dates before them may be taken for
them, and the dialog then names the real one as left out.

- Pick a cell to see what is behind it. The arrows move, typing or Enter edits, Delete clears, X
  excludes, and Ctrl+Z undoes.
- Press a finding's name to select its first cell that has a loss, and scroll there. A flagged count,
  or an exclusion of yours in which nobody left, leads to its first cell.
- Switch on **Exclude** beside a finding, or exclude any cell, intake or month from under the grid.
- When a month ends, **Add** it, and type its counts or paste them as a column by calendar month.
- The **⋯** menu downloads the grid, starts an empty one, and changes the currency sign.

## Its rules, and what is proved

The proofs are about the functions in site/src/rules, for the calls that return. That the page gives
them the right values, and draws their answers, is only tested.

**A group's count never grows with age, and entries that say so are flagged.** It is proved that a
cell is flagged exactly when its count is above an earlier one in its row. It is also proved that
the numbers a row is projected with never rise from one age to the next, even across a blank or a
flagged count. A flagged count is kept as it was typed.

**Projected cells never feed the survival estimates.** It is proved that an age's rate is those who
stayed divided by those who could have, over exactly the pairs of neighboring counts that are typed,
unflagged and not excluded. It is proved that each future cell is the one before it times that
age's rate, and that adding a month stores no count. Rates that are borrowed for an age with no such
pairs are only tested. So is it that neither the cell editor nor a download that is opened again
turns a projection into a count.

**Switching columns preserves every typed count exactly.** It is proved that both layouts put every
typed count in its column unchanged, show nothing else as typed, and tie each cell to the right row
and age. It is proved that setting one count changes no other, and that an exclusion changes none.

Everything else is only tested: reading tables, the findings, totals, revenue, payback, the charts,
saving and Undo. The findings are tried on simulated businesses with known troubles and with none.
The rules for the ad spend and for columns that are left out are tried on generated tables, with
those columns in any position.

## What it decides for you

- Excluding a cell leaves that month's *loss* out of the rates. The row still goes on from its real
  count. Findings ignore exclusions, so they stay listed.
- Every row is projected at the same rates, weak or not. An age with no evidence pools the three
  nearest earlier ages, or else later ones, and uses the first renewal only if there is no other.
- A row or a diagonal is reported if two thirds of its cells are worse than usual and, without its
  worst cell, it lost a quarter more than usual and is three standard deviations out. A lone cell
  needs four, or more where losses always swing widely. These are rules of thumb, and can miss
  trouble or find some by chance.
- Revenue and subscribers assume no new sign-ups. Payback counts the sign-up month's payment, uses
  the gross margin, isn't discounted, and is looked for over ten years. An intake is "Due", and not
  "Repaid", until it has an unflagged count for that month or a later one.
- Zeros that pad the future of a pasted table are read as blank, unless you tick the box that then
  appears. A cell that begins with ~, as a download's projections do, is blank too.
- A table is refused if quotation marks, such as ditto marks in its notes, enclose a line that has a
  month and a count, since that row would be lost.

## The code

site/src/rules has the arithmetic and the claims, state has what is saved and selected, and views
draws it. Tests sit beside what they test.

The table of intakes is extra/data_table. The triangle uses that package's rules for moving and for
the clipboard, but not its `Grid`, which edits a record's named fields: a triangle's columns depend
on its data, and its rows differ in length. The layout switch is a pair of buttons and not tabs,
since both show the same grid. The charts are plain SVG, as this Stet has no part for them.
