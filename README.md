# Subscriber Retention Triangle

This page tells a subscription business how many of its customers will still be paying in the months
to come, what they will pay, and how long its advertising takes to repay. You paste how many
customers from each sign-up month, or *intake*, were still paying one, two or more months later, and
the page projects the rest. It also says whether unusual losses come from a weak intake or a bad
calendar month, and it turns a plan of sign-ups into a budget. There is no server, and your work
stays in your browser.

## Try it

You need Stet, and Node 22.15 or later. Stet's pages are experimental, and this one has only been
tried in Chromium. Run this in the project's folder, and open the address that it prints:

    stet run --watch

The page opens on an invented example. Press **Paste your counts**, paste this table, and press
**Use these counts**.

    Month,Sign-ups,1,2
    2026-01,1000,800,720
    2026-02,500,400
    2026-03,600

The first row says that 1,000 customers signed up in January, that 800 were paying a month later,
and that 720 were paying a month after that. Set **Look ahead** to 3 months. Leave the monthly price
at $19, the gross margin at 80% and the ads per sign-up at $85. The three headlines then read:

| Still paying in Jun 2026 | Revenue, next 3 months | Time to repay advertising |
|-|-|-|
| 1,205 | $76,617 | 9.1 months |

The grid has your counts, and its projections in lighter type, which are in italics here. Its last
line is the share who renew at each *age*, which is the number of months since signing up.

| Signed up | Month 0 | Month 1 | Month 2 | Month 3 |
|-|-|-|-|-|
| Jan 2026 | 1,000 | 800 | 720 | *648* |
| Feb 2026 | 500 | 400 | *360* | *324* |
| Mar 2026 | 600 | *480* | *432* | *389* |
| Renewing | | 80.0% | 90.0% | *90.0%* |

This table is too small to show unusual losses, so choose **Go back to the example** from the **⋯**
menu, and press **Replace**. Set **Look ahead** to 12 months, and the headlines are 2,995, $934,842
and 9.3 months. The page finds a bad month, "All of Sep 2026", and a weak intake, "Apr 2026
sign-ups". If they won't happen again, switch on **Exclude** beside both. The headlines become
3,276, $996,658 and 8.3 months.

## What is proved, and what is only tested

The calculations in this list are proved for every input. That they don't crash, and that the page
gives them the right values and draws their answers, is only tested. Nothing is proved about the
size of floating point's rounding errors. [Limits](#limits) lists what is known to go wrong.

- **Flags.** If a count is higher than an earlier one in its row, at least one of the two is
  flagged. A first count never is, and nor is any count in a row that never rises.
- **The forecast.** The rates, projections, subscribers, revenue, average cost and times to repay
  follow [their rules](#the-forecast), so no projection feeds a rate. No row is projected to grow,
  and no exclusion changes an unflagged count of who is paying now.
- **Exclusions.** Each covers just its row, diagonal or cell, and changes no count. Nothing typed in
  an excluded intake moves a rate or the headline time to repay.
- **Typed counts.** Both layouts show each one unchanged in its own cell, and nothing else as typed.
  Its percentages owe nothing to the projection. Setting a count or an ad spend, or adding or
  removing a month, changes no other, and a new month has no counts.
- **Cancellations and blocks.** Once they are read, they give the counts that
  [their rules](#typing-cancellations) say, in just the cells under them, and are refused exactly
  when those rules say.
- **Tables.** Once an accepted table's cells are read, each count and ad spend lands in its own
  place. Just the [padding](#padding-and-the-) is dropped, and nothing is added, not even a spare
  row or month. A recognized heading gives its column the right use, and two for the ad spend are
  refused. A column that is left out changes nothing, unless it hides a ~.
- **The budget.** Its lines, its totals, the cash needed and the answer to a target follow
  [their rules](#the-budget). Changing one entry changes no other. New counts, and removing a month,
  keep the plan. Adding the missing rows changes no month, count or ad spend.

Everything else is only tested.

- Reading your text is only tested, so a count can be lost or misread there. That covers splitting
  it, telling a block from a table, finding or guessing the header, months and totals, recognizing a
  heading, a download or a last ~, and reading a number, minus, month or blank. That a good table is
  accepted is tried on generated tables, with their columns and empty rows in any position.
- Which of two counts gets the flag is a guess, and is tested on likely typos.
- The findings are tried on simulated businesses with known troubles and with none, and with good
  months and intakes in every position.
- Page tests cover rounding, the exclusions' effects, "Repaid" or "Due", the charts, the messages,
  saving and Undo. They check that no projection becomes a count by way of the cell editor, a
  download or the clipboard, but not that it is drawn lighter. A script tries leaving real tabs.
- Tests cover the budget's fields, warning and download. They check that its lines' revenue adds up
  to the total, that other changes keep the plan, and that adding the missing rows moves no figure.
- The forecast and the budget are also compared with plain versions, on generated triangles of up to
  eight months and on generated plans.

## Rules that must always hold

Rules 1, 2, 3, 10 and 11 are proved, and the others are only tested.

1. A group's count never grows with age, and entries that say so are flagged.
2. Projected cells never feed the survival estimates.
3. Switching columns between age and calendar month preserves every typed count exactly.
4. No count in an accepted table is lost in its month's cell.
5. An unfinished entry changes nothing, and abandoning it leaves everything as it was.
6. A refused entry or block changes nothing.
7. Accepted cancellations leave the page just as typing the remaining count would have.
8. A block with cancellations gives the same counts whether "nobody canceled" is written 0 or -0.
9. Nothing planned ever becomes a count, or moves a rate, a finding, the average cost or a headline.
   The code that works those out is never given the plan.
10. With no sign-ups planned, the budget's subscribers and revenue are exactly the headlines'.
    Planning more sign-ups never lowers any month's subscribers.
11. The answer to a target reaches it, and one fewer a month doesn't.

## Pasting a table

**Paste your counts** takes cells from a spreadsheet, or a CSV file in UTF-8, spanning up to 120
months. Columns may be ages or calendar months, and one may be the ad spend. Before you accept a
table, the dialog names its ad spend column, every column that is left out and the months that are
dropped.

### Columns

- **Counts.** A column has counts if its whole heading is an age in months, such as "3", "M3",
  "Month 3" or "3 months later", or a calendar month. "LTV 12", "Week 4" and "2026-03 forecast" are
  neither.
- **Sign-ups.** They are under "Sign-ups". In a table without that heading, they may be under
  "Customers", "Subscribers" or "Users", with or without "New", or "New sign-ups", "Signed up",
  "Size" or "Cohort size", and the dialog says so.
- **Ad spend.** Its whole heading is "Ad spend", "Spend", "Ad cost", "Advertising", "Advertising
  spend", "Advertising cost" or "Marketing spend". Case, outer spaces and a final "($)", "(€)" or
  "(£)" are ignored. Any other column whose heading has "spend", "cost" or "advert" in it is left
  out, and never becomes counts.
- **Sign-up months.** If several columns have dates, the months are those under "Month", "Sign-up
  month", "Signed up", "Cohort" or a blank heading.
- Any other column, such as "Marketing" or "Notes", is left out.

These rules hold wherever a column stands. In any heading that is matched by name, an underscore is
read as a space, as in "cohort_size".

### Refusals

A table is refused if:

- two columns are headed as the ad spend, in which case both are named;
- two columns disagree on a count, or a count or an ad spend is negative;
- several columns have dates, and their headings don't leave just one for the sign-up months;
- quotation marks, such as ditto marks in its notes, enclose a line that has a month and a count,
  since that row would be lost;
- it is a budget's download, which is known by the headings "Budget month" and "Planned sign-ups";
- a sign-up month or a calendar column's heading has a number besides its date and time of day, in
  which case the cell is quoted. After a year and month, a number set off by a comma or a space is
  not a day, so "2026-03 12" and "Mar 26, 12" are refused. So is "12.00" after a date, since it
  could be a count.

### Padding and the ~

A cell that begins with ~ is a projection, as in a download's future cells, and is read as blank.
Copying from the grid leaves projections blank too.

Many tables pad the future with zeros or empty rows. So a table ends with the last month in which
anyone is counted. Zeros up to that month are real counts, even if they were meant as padding, and
an empty row up to that month stays. Zeros before a row's sign-up month are dropped. What comes
after the last month depends on the table.

| The table | Later zeros | Later rows, with their ad spend |
|-|-|-|
| A download of the grid | are counts | all stay |
| Its last row with a count ends in a ~ | are counts | stay up to the last count, even a zero |
| You tick the box for real zeros | are counts | stay up to the last count, even a zero |
| Any other | are read as blank | are dropped |

The box appears when there are zeros that would be read as blank. A download is known by its first
two headings, "Signed up" and "Ad spend", and by the ~ in its last cell. Without that ~, it is read
as any other table.

## Working in the grid

- Pick a cell to see what is behind it. The arrows move, typing or Enter edits, Delete clears, X
  excludes, and Ctrl+Z undoes.
- In an open cell, Enter, Tab and the up and down arrows finish the entry. Escape or Ctrl+Z abandons
  it, and changes nothing else. Ctrl+Shift+Z and Ctrl+Y do nothing there. Cmd works as Ctrl does.
- Leaving the tab or the window keeps an entry open and unsaved, in a cell or any other field.
  Clicking elsewhere on the page finishes it. If another tab takes away the open cell, its entry is
  abandoned, and the page says so.
- When a month ends, **Add** it, and type its counts or paste them as a column by calendar month.
- The **⋯** menu downloads the grid, starts an empty one, and changes the currency sign.

### Typing cancellations

An entry without a minus is read as a table's cell is. One that begins with a minus, "-" or "−",
means that many fewer than the cell to its left. After 720, typing -72 gives 648. The minus key
starts an entry, as a digit does. The number is written as any count is, and always means customers,
in either layout and whatever the grid shows. The cell then holds an ordinary count, which stays put
if the cell to its left changes. Either minus alone is a blank.

Cancellations are refused, with a reason, in a sign-ups cell, and where more would cancel than were
paying. They are also refused if the cell to the left has no count, even if it shows a projection,
since that would turn the projection into a count. A flagged count there is used as it was typed.

### Pasting a block

A block that is pasted over the grid, while no cell is open, may mix cancellations with plain
counts. Each row is read from left to right, so an entry follows on from what was just pasted. One
Undo takes back the block. It is refused if a cell can't be read, if anything but a blank would fall
outside the triangle, or if any of its cancellations are refused.

In a block that has any cancellations, even -0, a zero means that nobody canceled, exactly as -0
does. The message after the paste says how many zeros were read that way. A zero is a count in a
sign-ups cell, when it is typed, and in a block with no cancellations.

### Flags

Each row is read from its start, skipping blanks. The first count is never flagged. Each later one
is:

- too high (▲), if it is above the last unflagged count before it;
- too low (▼), if two more counts follow, and each of the next two is above it but no higher than
  the last unflagged count before it;
- otherwise unflagged.

A flagged count is kept as it was typed, and the estimates skip it. In 500, 41, 365, 340, the 41 is
rightly flagged. But a low count is trusted, and the good ones after it are flagged, if:

- it comes first, as in 50, 410, 365, 340;
- only one count follows, as in 500, 41, 365;
- either of the next two is as low, or is above the last unflagged count, as in 500, 41, 36, 340,
  320 or 500, 41, 3650, 340.

A low count that ends its row isn't flagged at all. And a true count is called too low if the next
two are both a little too high, as is the 400 in 500, 400, 450, 420.

## The forecast

- An age's rate is those who stayed divided by those who could have, over the pairs of neighboring
  counts that are typed, unflagged and not excluded. There is a forecast exactly when there is such
  a pair. An age with none is marked as borrowed. It pools the three nearest earlier ages, or else
  later ones, and uses the first renewal only if there is no other. The survival curve starts at
  100%, and is the product of the rates up to each age.
- Every row is projected at the same rates, weak or not, in each blank or future cell after its
  first count. A future cell is the one before it times that age's rate. A blank or flagged cell is
  worked out the same way, but is never less than an unflagged count after it. Blanks before a row's
  first count are shown empty, and go into the months' totals as that count.
- An intake's subscribers are its row's, in the latest month and at the look ahead. Its revenue is
  the price times its subscribers in each month after the latest, up to the look ahead. The
  headlines are the sums over all intakes, agree with the totals by calendar month, and assume no
  new sign-ups.
- The average cost is the ad spend divided by the sign-ups, over the intakes of known size that
  aren't excluded. Each has its own ad spend, or else the usual cost for each sign-up. If no
  sign-ups remain, it is the usual cost. Excluding cells or calendar months never changes it.
- The time to repay is how long the gross margins take to cover the cost, undiscounted. It counts
  the sign-up month's payment, and just the needed part of the last month. It is "Over 10 years"
  exactly when 120 months aren't enough. An intake repays its own spend from its own row, and the
  headline repays the average cost from the survival curve.
- A cost counts as covered when no more than a ten-trillionth of it is left, so that rounding can't
  hide one that was met to the cent.
- An intake is "Due", and not "Repaid", until its counts alone cover its spend. For that, a blank or
  flagged month has only those who are counted later.

## Findings and exclusions

A weak intake runs along a row, and a bad calendar month along a diagonal.

- Unusually good months and intakes are found first, and are neither reported nor any part of what
  is usual. A row or a diagonal is good if, without its best and worst cells, it lost at least a
  quarter less than the middle intake at the same ages, and is three standard deviations out. It can
  still have an odd cell, but is left out of the figures of a finding that crosses it. It feeds the
  rates like any other.
- A row or a diagonal is reported if two thirds of its cells are worse than usual and, without its
  worst cell, it lost a quarter more than usual and is three standard deviations out. That is judged
  among the cells that no earlier finding covers. A lone cell needs four, or more where losses
  always swing widely. These are rules of thumb. They can miss trouble, find some by chance, or
  blame the wrong line even where nothing is left to chance.
- Press a finding's name to select its first cell that has a loss, and scroll there. A flagged
  count, or an exclusion of yours in which nobody left, leads to its first cell.
- Switch on **Exclude** beside a finding, or exclude any cell, intake or month from under the grid.
  A sign-ups cell offers just its intake, and is struck out while that intake is excluded.
- Excluding a cell leaves that month's *loss* out of the rates. The row still goes on from its real
  count. Findings ignore exclusions, so they stay listed.
- An excluded intake leaves the rates and the average cost. It still counts in subscribers and
  revenue, and keeps its own time to repay.

## The budget

The **Budget** panel has a line for each month after the latest, up to the look ahead. One field
gives the usual sign-ups a month, and any line can have its own sign-ups and its own ad spend. Zero
is an entry, and clearing one restores the default, which is in lighter type. The default ad spend
is the line's sign-ups times the headline's unrounded average cost. An entry that isn't a count, or
an amount, is refused. That includes a negative number, and "~600" and "-", which the grid reads as
blank.

- Planned sign-ups all pay in their own month, and then follow the survival curve. Revenue is the
  price times all subscribers, and net is the gross margin on it, less the ad spend. Other costs are
  left out. The total revenue is the headline's plus the plan's, and the total ad spend is the
  lines' sum. Nothing is rounded until it is shown, so a total can differ a little from its shown
  parts.
- The cash needed is how far below zero the running total of net goes, in the earliest such month.
  It is recovered from the month after the last one that is below zero. Running totals are compared
  as shown, in whole money, and no cash is needed exactly when none of them is below zero.
- Type a target for the last line's subscribers, and the page gives the fewest usual sign-ups with
  which that line shows at least that many. Lines with their own sign-ups keep them. There is no
  answer exactly when no allowed number will do. A target can be any whole number. It is a question
  and not part of the plan, so it isn't saved.
- The plan is saved, and can be undone. An entry belongs to its calendar month, and is kept but
  ignored while that month is outside the budget. Only going back to the example empties the plan.
- The panel warns while the latest month has no sign-ups entered, since they are then in neither the
  grid nor the plan. The warning's button selects that cell, and first adds an empty row for each
  month after the last row. Adding those rows moves no figure, and is one step to undo.
- With no forecast, the panel says why and keeps the plan.
- The chart of paying subscribers stacks the plan's on top. The headlines, the grid and its
  download, the findings and the table of intakes leave the plan out.
- The budget's download has plain numbers, to two decimal places so that its columns add up.

## Limits

Each of these can give a wrong figure or finding, often with no warning.

In the findings:

- Good months and intakes are only recognized while they are few, and have three cells that can be
  compared. Three in a year are, but five of the latest months or the earliest intakes may get the
  rest blamed, and so may two in a table of six months. Trouble can be missed, or be called an odd
  cell, if little of it lies outside the good lines, or at ages that only they have reached.
- Several weak intakes in a row can be reported as bad calendar months, as when the first three of
  eight lose twice as much.
- A loss is only judged if two other intakes can be compared with it, so the two oldest ages never
  are. A collapse or a typo there moves the projection while "Nothing stands out".
- A card's figures are worked out again once everything has been found. So it can show a loss that is
  no more than usual, or a line that is worse in less than two thirds of its cells.

In the grid:

- A column that is pasted into an open cell becomes one count: 300 over 250 gives 300,250. So does a
  line of CSV that is pasted over the grid, such as 600,480.
- The left and right arrows don't finish an entry, so 550, right, 440 gives 550,440.
- If the wrong one of two counts is flagged, the rates learn from the other. With 80 typed for 800,
  the 720 after it is flagged, and the 80 is used.
- Ad spend in a row with no counts is kept, but isn't listed or counted in the average cost.
- Sorting the intakes by the longest time to repay puts "Over 10 years" last. If the list gets shorter
  while it shows ten rows a page, the rest can be out of reach until a reload.

In a pasted table:

- It erases the ad spend and the exclusions that were typed, and the dialog doesn't say so.
- Unclear numbers aren't refused, and the dialog shows no amounts. 950.125 is read as 950,125, an ad
  spend of ~200000 as blank, and 1,000 in a line of CSV as a 1 and a 0, unless it is quoted.
- Nor are unclear dates. "Jan 31" is read as January 2031, 25-11-01 as November 2001, 1/6/2026 as
  June, and "Jan-Mar 2026" as January. A row for "2026-04 forecast" is taken as counted. The dialog
  shows the span of months.
- A number that reads as part of a date or a time is taken as that. "Mar 26, 2026" is March 26th, and
  not 2,026 sign-ups in March, and "0.00" after a date is midnight.
- One count in a month that has just begun makes that month's other zeros real, even if they pad it.
- Padding is also taken as real if the last row with a count ends in a ~. A column after that ~ hides
  it, even one that is left out, and a download then loses its last zeros and empty months.
- The download of a single intake by age may have no ~, and then loses its last zeros when it is
  reopened, unless you tick the box.
- "Month 1" is always a month after the sign-ups, even if it repeats them. Percentages with no % sign
  are read as counts.
- A table needs no header, but its layout is then a guess. Calendar columns that are padded with
  zeros are read as ages, and two rows that lack their sign-ups as calendar months. The dialog says
  which it chose.
- An underscore doesn't stand for a hyphen, and isn't read in a date. So "new_sign_ups" and
  "mar_2026" are left out, and the dialog says so.
- A budget's lines that are pasted without its headings aren't known as a budget. They are refused if
  any figure is negative or has a fraction, and are otherwise taken as any other numbers would be.
  If they are pasted over the grid without their months too, a whole negative figure is cancellations.

## The code

    stet test       # some of the tests need Chromium; --scripts adds one that needs Python too
    stet prove
    stet release    # writes the site to site/dist

site/src/rules has the arithmetic and the claims, state has what is saved and selected, and views
draws it. The longer proofs are in site/src/rules/proofs, and `stet prove` keeps those that took a
long search in proofs/found. Spec functions, the plain forecast and the plain budget repeat the code
on purpose, so keep them apart from it.

importing.stet reads a table in stages. splitting.stet makes its cells, sheet.stet finds its header
and its months, vocabulary.stet knows the headings, month_cell.stet reads a month, and placing.stet
fills the triangle.

Tests sit beside what they test, and those that span the page are in site/src. Their shared tables
are in rules/fixtures.tests, and their shared steps in driving.tests and budgeting.tests.

The budget and the table of intakes are extra/data_table. Their entries are plain fields and not its
`Grid`, so that it shows where to type, with the default in lighter type. The triangle uses that
package's rules for moving and for the clipboard, but not its `Grid`, which edits a record's named
fields: a triangle's columns depend on its data, and its rows differ in length. The layout switch is
a pair of buttons and not tabs, since both show the same grid. The charts are plain SVG, as this Stet
has no part for them.
