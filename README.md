# Subscriber Retention Triangle

Paste how many customers from each sign-up month were still paying one, two or more months later.
The page estimates survival at each age, fills the empty half of the triangle in lighter type, and
says whether unusual losses run along a row (a weak intake) or a diagonal (a bad calendar month).
Exclude what won't happen again, and the projected subscribers, revenue and time to repay
advertising follow. Plan the sign-ups to come, and it makes a budget. There is no server, and your
work stays in your browser.

It is written in Stet, whose pages are experimental. It has only been tried in Chromium.

    stet run --watch    # serves the page; needs Node 22.15 or later
    stet test           # some of the tests need Chromium; --scripts adds one that needs Python too
    stet prove
    stet release        # writes the site to site/dist

## Using it

It opens on an invented example. **Paste your counts** takes cells from a spreadsheet, or a CSV file
in UTF-8, spanning up to 120 months. Columns may be ages or calendar months, and one may be the ad
spend.

    Month,   Sign-ups, 1,   2
    2026-01, 500,      410, 365
    2026-02, 620,      498
    2026-03, 580

In any heading that is matched by name, an underscore is read as a space, as in "cohort_size".

A column is the ad spend only if its whole heading is "Ad spend", "Spend", "Ad cost", "Advertising",
"Advertising spend", "Advertising cost" or "Marketing spend". Case, outer spaces and a final "($)",
"(€)" or "(£)" are ignored. A table with two such columns is refused, naming both. Any other column
whose heading has "spend", "cost" or "advert" in it is left out wherever it stands, and never
becomes counts. Before you accept a table, the dialog names its ad spend column and every column
that is left out.

A column has counts if its whole heading is an age in months, such as "3", "M3", "Month 3" or "3
months later", or a calendar month. "LTV 12", "Week 4" and "2026-03 forecast" are neither.

The sign-ups are under "Sign-ups". In a table without that heading, they may be under "Customers",
"Subscribers" or "Users", with or without "New", or "New sign-ups", "Signed up", "Size" or "Cohort
size", and the dialog says so. The table is refused if two columns disagree on a count. Any other
column, such as "Marketing" or "Notes", is left out wherever it stands.

If several columns have dates, the sign-up months are those under "Month", "Sign-up month", "Signed
up", "Cohort" or a blank heading. Unless that leaves just one, the table is refused.

A table is refused, quoting the cell, if a sign-up month or a calendar column's heading has a number
besides its date and time of day. No count in an accepted table may be lost in its month's cell.
After a year and month, a number set off by a comma or a space is not a day, so "2026-03 12" and
"Mar 26, 12" are refused. So is "12.00" after a date, since it could be a count.

Rows that are dated after the last month in which anyone is counted are dropped, with their ad spend,
and the dialog says which. An empty row in or before that month stays. If you tick the box for real
zeros, a zero is a count here too. A download of the grid keeps all of its rows. It is known by its
first two headings, "Signed up" and "Ad spend", and by the ~ in its last cell. Without that ~, it is
read as any other table.

- Pick a cell to see what is behind it. The arrows move, typing or Enter edits, Delete clears, X
  excludes, and Ctrl+Z undoes.
- In an open cell, Enter, Tab and the up and down arrows finish the entry. Escape or Ctrl+Z abandons
  it, and changes nothing else. Ctrl+Shift+Z and Ctrl+Y do nothing there. Cmd works as Ctrl does.
- Leaving the tab or the window keeps an entry open and unsaved, in a cell or any other field.
  Clicking elsewhere on the page finishes it. If another tab takes away the open cell, its entry is
  abandoned, and the page says so.
- Press a finding's name to select its first cell that has a loss, and scroll there. A flagged count,
  or an exclusion of yours in which nobody left, leads to its first cell.
- Switch on **Exclude** beside a finding, or exclude any cell, intake or month from under the grid.
  A sign-ups cell offers just its intake, and is struck out while that intake is excluded.
- When a month ends, **Add** it, and type its counts or paste them as a column by calendar month.
  If you have its cancellations instead, enter those with a minus.
- The **⋯** menu downloads the grid, starts an empty one, and changes the currency sign.

It must always hold that an unfinished entry changes nothing, and that abandoning it leaves everything
as it was.

## Typing cancellations

In the grid, an entry that begins with a minus, "-" or "−", means that many fewer than the cell to its
left. After 720, typing -72 gives 648. The minus key starts an entry, as a digit does. The number is
written as any count is, and always means customers, in either layout and whatever the grid shows.
The cell then holds an ordinary count, which stays put if the cell to its left changes.

- A block that is pasted over the grid, while no cell is open, may mix cancellations with plain counts.
  Each row is read from left to right, so an entry follows on from what was just pasted. One Undo
  takes back the block.
- In a block that has any cancellations, even -0, a zero means that nobody canceled, exactly as -0
  does. The message after the paste says how many zeros were read that way. A zero is a count in a
  sign-ups cell, when it is typed, and in a block with no cancellations.
- Cancellations are refused, with a reason, in a sign-ups cell, and where more would cancel than were
  paying.
- They are also refused if the cell to the left has no count, even if it shows a projection, since
  that would turn the projection into a count. A flagged count there is used as it was typed.
- Either minus alone is a blank, and not cancellations. Whole tables and the plan's fields refuse
  negative numbers.

Three things must always hold:

- Accepted cancellations leave the page just as typing the remaining count would have.
- A refused entry or block changes nothing.
- A block with cancellations gives the same counts whether "nobody canceled" is written 0 or -0.

## The budget

The **Budget** panel has a line for each month after the latest, up to the look ahead. One field gives
the usual sign-ups a month, and any line can have its own sign-ups and its own ad spend. Zero is an
entry, and clearing one restores the default, which is in lighter type. The default ad spend is the
line's sign-ups times the headline's unrounded average cost. An entry that isn't a count, or an
amount, is refused. That includes "~600" and "-", which the grid reads as blank.

- Planned sign-ups all pay in their own month, and then follow the survival curve. Revenue is the
  price times all subscribers, and net is the gross margin on it, less the ad spend. Other costs are
  left out. Nothing is rounded until it is shown, so a total can differ a little from its shown parts.
- The cash needed is how far below zero the running total of net goes, in the earliest such month.
  It is recovered from the month after the last one that is below zero. Running totals are compared
  as shown, in whole money.
- Type a target for the last line's subscribers, and the page gives the fewest usual sign-ups with
  which that line shows at least that many. Lines with their own sign-ups keep them. A target can be
  any whole number. It is a question and not part of the plan, so it isn't saved.
- The plan is saved, and can be undone. An entry belongs to its calendar month, and is kept but
  ignored while that month is outside the budget. Only going back to the example empties the plan.
- The panel warns while the latest month has no sign-ups entered, since they are then in neither the
  grid nor the plan. The warning's button selects that cell, and first adds an empty row for each
  month after the last row. Adding those rows moves no figure, and is one step to undo.
- With no forecast, the panel says why and keeps the plan.
- The chart of paying subscribers stacks the plan's on top. The headlines, the grid and its download,
  the findings and the table of intakes leave the plan out.
- The budget's download has plain numbers, to two decimal places so that its columns add up. It is
  known by the headings "Budget month" and "Planned sign-ups", and is refused as a table of counts.

Three things must always hold:

- Nothing planned ever becomes a count, or moves a rate, a finding, the average cost or a headline.
- With no sign-ups planned, the budget's subscribers and revenue are the headlines'. Planning more
  sign-ups never lowers any month's subscribers.
- The answer to a target reaches it, and one fewer a month doesn't.

## Its rules, and what is proved

The proofs cover the calculations in site/src/rules, and not the page around them. For every rule
below, it is only tested that the calculation doesn't crash, and that the page gives it the right
values and draws its answer. Nothing is proved about the size of floating point's rounding errors.
"Limits" lists what is known to go wrong, and REVIEWS.md has the cases.

**A group's count never grows with age, and entries that say so are flagged.** Each row is read from
its start, skipping blanks. The first count is never flagged. Each later one is:

- too high (▲), if it is above the last unflagged count before it;
- too low (▼), if two more counts follow, and each of the next two is above it but no higher than
  the last unflagged count before it;
- otherwise unflagged.

A flagged count is kept as it was typed, and the estimates skip it. It is proved that:

- If a count is higher than an earlier one in its row, at least one of the two is flagged.
- A first count is never flagged, and nor is any count in a row that never rises.
- The numbers that a row is projected from never rise, even across a blank or a flagged count.

Which of the two counts gets the flag is a guess, and is only tested. In 500, 41, 365, 340 it is
rightly the 41. But a low count is trusted, and the good ones after it are flagged, if:

- it comes first, as in 50, 410, 365, 340;
- only one count follows, as in 500, 41, 365;
- either of the next two is as low, or is above the last unflagged count, as in 500, 41, 36, 340, 320
  or 500, 41, 3650, 340.

A low count that ends its row isn't flagged at all. And a true count is called too low if the next
two are both a little too high, as is the 400 in 500, 400, 450, 420.

**Projected cells never feed the survival estimates.** It is proved that:

- An age's rate is those who stayed divided by those who could have, over exactly the pairs of
  neighboring counts that are typed, unflagged and not excluded. Adding a month stores no count.
- An age with no such pairs borrows its rate from nearby ages, as "What it decides for you" says, and
  is marked as borrowed.
- The survival curve starts at 100%, and is the product of the rates up to each age.

**The unknown cells are filled in.** It is proved that:

- There is a forecast exactly when there is at least one such pair of counts to learn from.
- Every blank or future cell after a row's first count then shows a projection, in either layout.
- A future cell is the one before it times that age's rate. A blank or flagged cell is worked out the
  same way, but is never less than an unflagged count after it.

No test checks that the style sheet draws projections lighter.

**An exclusion covers its row, its diagonal or its one cell.** That is proved. It is also proved that
switching one on or off changes no count, and excludes or restores no cell outside it. Nothing typed
in an excluded intake moves a rate.

**The figures follow from those rows.** It is proved that:

- An intake's subscribers are its row's in the latest month and at the horizon. Its revenue is the
  price times its subscribers in each month after the latest, up to the horizon.
- The headline subscribers and revenue are the sums over all intakes, and the subscribers agree with
  the totals by calendar month.
- No intake has more subscribers later than now. If its latest month has an unflagged count, that is
  who is paying now, whatever is excluded.
- The average cost is the ad spend divided by the sign-ups, over the intakes of known size that
  aren't excluded. Each has its own ad spend, or else the usual cost for each sign-up. If no sign-ups
  remain, it is the usual cost. Excluding cells or calendar months never changes it.
- The time to repay is how long the margins take to cover the cost, counting just the needed part of
  the last month. It is "Over 10 years" exactly when 120 months aren't enough. An intake repays its
  own spend from its own row, and the headline repays the average cost from the survival curve.
- Nothing typed in an excluded intake, whether counts or ad spend, moves the headline time to repay.

Rounding these for display, how far the exclusions have moved them, and "Repaid" or "Due" are only
tested. The whole forecast is also compared with a plain one, on generated triangles of up to eight
months.

**Switching columns preserves every typed count exactly.** It is proved that both layouts put every
typed count in its column unchanged, show nothing else as typed, and tie each cell to the right row
and age. It is proved that setting one count or ad spend changes no other, that adding or removing a
month leaves the other months' alone, and that a typed count's percentages owe nothing to the
projection.

**Cancellations become the count that remains.** It is proved that:

- The new count is the typed count to its left, less the cancellations. It never comes from a
  projection.
- They are refused exactly when there is no count to the left, or more would cancel than were paying.
- An entry without a minus is read as a table's cell is. But in a block with cancellations, a zero
  after the sign-ups gives the same count as the cell to its left.

Recognizing the minus and the number after it is only tested, as is the message's number of zeros.
So are the three rules that "Typing cancellations" says must always hold.

**What is pasted lands unchanged in its own place.** The proofs begin once the text has been split
into cells and each cell has been read. From there, it is proved that:

- A block sets exactly the cells under it, in either layout. Its cancellations are taken from the cell
  to their left, as the block leaves it. It is refused exactly when a cell can't be read, anything but
  a blank would fall outside the triangle, or cancellations have no count on their left, or too small
  a one.
- If a table is accepted, each line's ad spend is in its month's row, and each count is there at its
  column's age. The triangle has nothing else in it, and no spare row or month at either end.
- The only counts that are dropped are zeros, either before the sign-up month or after the last month
  in which anyone is counted. The later zeros are always dropped, unless you tick the box or the
  table marks its future with ~. Zeros up to that month are real counts, even if meant as padding.
- The only lines that are dropped are those dated after that month, with their ad spend. A download
  keeps all of its lines.
- A column that is left out doesn't change the triangle, whatever it holds. There is one gap: as a
  last column, it hides the ~ that ends a row, and so can change which zeros and lines are dropped.
- A column whose label is recognized as the ad spend is read as that, and two are refused. Any other
  cost is left out, and so is an unknown label, wherever it stands.

The earlier steps are only tested, and a count can be lost or misread in them. They are:

- splitting text into cells, and telling a block from a table;
- finding the header, the months' column and the lines of totals;
- recognizing a heading or a download, and guessing the columns when there is no header;
- reading one number or month, finding another number beside a month, and deciding that a cell is
  blank.

It is also only tested that a good table is accepted, that empty rows for months to come change
nothing, and that the dialog names its columns and the dropped months. Those tests use generated
tables, with the ad spend, the left-out columns and the empty rows in any position.

**The budget adds the plan to the forecast.** It is proved that:

- There is a line for each month after the latest, up to the look ahead. It has that calendar month's
  own entries, or else the defaults, and its subscribers, revenue, net and running total follow as
  "The budget" says. The total ad spend is the lines' sum, and the total revenue is the headline's
  plus the plan's. That this is also the sum of the lines' revenue is only tested.
- With no sign-ups in any line, the last line's subscribers and the total revenue are exactly the
  headlines'. More sign-ups, in any lines, never lower any line's subscribers.
- The answer to a target is the fewest usual sign-ups with which the last line, rounded, reaches it.
  There is no answer exactly when no allowed number does.
- The cash needed, its month and its recovery follow from the running totals as "The budget" says.
  None is needed exactly when no rounded running total is below zero.
- Setting or clearing one entry changes no other. New counts, and removing a month, keep the plan.
- Adding the missing rows gives every month a row, and changes no month, count or ad spend. That no
  figure then moves is only tested, on generated triangles and on the page.

It is only tested that nothing planned becomes a count, or moves a rate, a finding, the average cost
or a headline, though the code that works those out is never given the plan. Also only tested are
reading the plan's fields, keeping the plan through other changes, the warning and its button, and
the budget's download and its refusal. The budget is compared with a plain one, on generated plans.

Everything else is only tested: the findings, the charts, saving and Undo, that an unfinished entry
changes nothing, and that no projection becomes a count by way of the cell editor, a download or the
clipboard. The findings are tried on simulated businesses with known troubles and with none, and with
good months and intakes in every position. Leaving the tab is tried in real tabs, by a script in test/.

## What it decides for you

- Excluding a cell leaves that month's *loss* out of the rates. The row still goes on from its real
  count. Findings ignore exclusions, so they stay listed.
- Every row is projected at the same rates, weak or not. An age with no evidence pools the three
  nearest earlier ages, or else later ones, and uses the first renewal only if there is no other.
- Unusually good months and intakes are set aside first, unreported, so that they are no part of what
  is usual. A row or a diagonal is good if, without its best and worst cells, it lost at least a
  quarter less than the middle intake at the same ages, and is three standard deviations out. It can
  still have an odd cell, but is left out of the figures of a finding that crosses it. It feeds the
  rates like any other.
- A row or a diagonal is reported if two thirds of its cells are worse than usual and, without its
  worst cell, it lost a quarter more than usual and is three standard deviations out. That is judged
  among the cells that no earlier finding covers. A lone cell needs four, or more where losses always
  swing widely. These are rules of thumb. They can miss trouble, find some by chance, or blame the
  wrong line even where nothing is left to chance.
- The headlines assume no new sign-ups. Payback counts the sign-up month's payment, uses the gross
  margin, isn't discounted, and is looked for over ten years. An intake is "Due", and not "Repaid",
  until its counts alone cover its spend. For that, a blank or flagged month has only those who are
  counted later.
- A cost counts as covered when no more than a ten-trillionth of it is left, so that rounding can't
  hide one that was met to the cent.
- An excluded intake leaves the rates and the average cost. It still counts in subscribers and
  revenue, and keeps its own time to repay.
- Blanks before a row's first count are shown empty, and go into the months' totals as that count.
- In a pasted table, zeros after the last month in which anyone is counted are taken to pad the
  future. They are read as blank, unless you tick the box that then appears. A cell that begins with
  ~, as a download's future cells do, is blank too. A download that ends in such a cell keeps its
  zeros, and so does a table whose last row with a count does. Copying from the grid leaves
  projections blank.
- A table is refused if quotation marks, such as ditto marks in its notes, enclose a line that has a
  month and a count, since that row would be lost.

## Limits

Each of these can give a wrong figure or finding, often with no warning.

In the findings:

- Good months and intakes are only recognized while they are few, and have three cells that can be
  compared. Three in a year are, but five of the latest months or the earliest intakes may get the
  rest blamed, and so may two in a table of six months. Trouble can be missed, or be called an odd
  cell, if little of it lies outside the good lines, or at ages that only they have reached.
- Several weak intakes in a row can be reported as bad calendar months, as when the first three of
  eight lose twice as much.
- A loss is only judged if two other intakes can be compared with it, so the two oldest ages never
  are. A collapse or a typo there moves the projection while "Nothing stands out".
- A card's figures are worked out again once everything has been found. So it can show a loss that is
  no more than usual, or a line that is worse in less than two thirds of its cells.

In the grid:

- A column that is pasted into an open cell becomes one count: 300 over 250 gives 300,250. So does a
  line of CSV that is pasted over the grid, such as 600,480.
- The left and right arrows don't finish an entry, so 550, right, 440 gives 550,440.
- If the wrong one of two counts is flagged, the rates learn from the other. With 80 typed for 800,
  the 720 after it is flagged, and the 80 is used.
- Ad spend in a row with no counts is kept, but isn't listed or counted in the average cost.
- Sorting the intakes by the longest time to repay puts "Over 10 years" last. If the list gets shorter
  while it shows ten rows a page, the rest can be out of reach until a reload.

In a pasted table:

- It erases the ad spend and the exclusions that were typed, and the dialog doesn't say so.
- Unclear numbers aren't refused, and the dialog shows no amounts. 950.125 is read as 950,125, an ad
  spend of ~200000 as blank, and 1,000 in a line of CSV as a 1 and a 0, unless it is quoted.
- Nor are unclear dates. "Jan 31" is read as January 2031, 25-11-01 as November 2001, 1/6/2026 as
  June, and "Jan-Mar 2026" as January. A row for "2026-04 forecast" is taken as counted. The dialog
  shows the span of months.
- A number that reads as part of a date or a time is taken as that. "Mar 26, 2026" is March 26th, and
  not 2,026 sign-ups in March, and "0.00" after a date is midnight.
- One count in a month that has just begun makes that month's other zeros real, even if they pad it.
- Padding is also taken as real if the last row with a count ends in a ~. A column after that ~ hides
  it, even one that is left out, and a download then loses its last zeros and empty months.
- The download of a single intake by age may have no ~, and then loses its last zeros when it is
  reopened, unless you tick the box.
- "Month 1" is always a month after the sign-ups, even if it repeats them. Percentages with no % sign
  are read as counts.
- A table needs no header, but its layout is then a guess. Calendar columns that are padded with
  zeros are read as ages, and two rows that lack their sign-ups as calendar months. The dialog says
  which it chose.
- An underscore doesn't stand for a hyphen, and isn't read in a date. So "new_sign_ups" and
  "mar_2026" are left out, and the dialog says so.
- A budget's lines that are pasted without its headings aren't known as a budget. They are refused if
  any figure is negative or has a fraction, and are otherwise taken as any other numbers would be.
  If they are pasted over the grid without their months too, a whole negative figure is cancellations.

## The code

site/src/rules has the arithmetic and the claims, state has what is saved and selected, and views
draws it. The longer proofs are in site/src/rules/proofs, and `stet prove` keeps those that took a
long search in proofs/found. Tests sit beside what they test.

The budget and the table of intakes are extra/data_table. Their entries are plain fields and not its
`Grid`, so that it shows where to type, with the default in lighter type. The triangle uses that
package's rules for moving and for the clipboard, but not its `Grid`, which edits a record's named
fields: a triangle's columns depend on its data, and its rows differ in length. The layout switch is
a pair of buttons and not tabs, since both show the same grid. The charts are plain SVG, as this Stet
has no part for them.
