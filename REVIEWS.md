# Reviews

Since these reviews, the first one's bugs 1 and 2 and its question 1 have been fixed, and so have the
second's bugs 1 and 3. The owner has settled that the rest stay as they are. See "Limits" in README.md.

## 2027-01-08, at 1e5110e

I drove the served page in Chromium, with real keys, clicks, clipboard and downloads. I tried
cancellations typed and pasted, over fifty unusual tables, copies and downloads pasted back, the budget,
Undo, two tabs, a save cut short, and 120 months with 36 ahead, where an edit took up to about 1.5 s.
On 236 random triangles with blanks, typos, exclusions and plans, the flags, the headlines and the
budget's summary all matched a model that I wrote apart. I didn't try another browser, a phone or a
killed browser.

Unless it says otherwise, each case has the example's prices and looks 3 months ahead. Table D gives
the headlines 1,205, $76,617 and 9.1 months:

    Month,Sign-ups,1,2
    2026-01,1000,800,720
    2026-02,500,400
    2026-03,600

### Bugs, worst first

**1. Counts that share a cell with their month are lost without a word.**

- Input: paste D from a spreadsheet, so with tabs, but without its last line. In the dialog, type
  that line as the placeholder shows it: `2026-03, 600`.
- Right: D's headlines, or a refusal that names the line. The dialog asks for "tabs or commas between
  cells", and an accepted table is meant to keep every count.
- Seen: it is accepted, as "Read 5 counts by age, from Jan 2026 to Mar 2026". March is empty, and the
  headlines are 816 and $51,902. With February's line in commas instead, both of its counts go, the
  headlines are 914 and $58,081, and nothing on the page warns.
- One missed comma does it too, and shifts the row. D with `2026-01 1000, 800, 720` is accepted with
  800 as January's sign-ups, and gives 1,036, $69,061 and 10.0 months.

**2. Looking at another tab in the middle of an entry drops its minus.**

- Input: with D, press "Add Apr 2026" and type `-`. Switch to another tab, as if to read the billing
  report. Come back, type `72`, and press Enter.
- Right: 648, and headlines of 1,085, $68,955 and 9.1 months. Those keys were `-72`, and the ticket
  is about just this loss of a minus.
- Seen: the editor has closed, and the 72 starts a new entry. The cell holds 72, unflagged, and the
  headlines are 42, $11,960 and "Over 10 years". If the cell had a count, switching tabs erases it.

**3. A column pasted into an open cell becomes one huge count.**

- Input: with D, add Apr 2026, and switch to calendar months. Double-click January's cell for April,
  paste a spreadsheet's column of 684, 340 and 450, and press Enter.
- Right: three counts in three cells, as after a single click, or a refusal.
- Seen: the one cell holds 684,340,450. There it is flagged, but a sign-ups cell never is. Two lines,
  300 and 250, in April's sign-ups give 300,250 and a revenue of $12,436,853, with no message.

**4. A column that is left out changes the figures, if it comes after a ~.**

- Input: this table, and then the same with a last column headed "Notes".

      Month,Sign-ups,1,2,3
      2026-01,1000,800,720,0
      2026-02,500,400,0,0
      2026-03,600,0,0,~300

- Right: the same figures from both. README.md said that this was proved, wherever the column stands
  and whatever it holds, and that no padding is kept unless you ask.
- Seen: without "Notes", the padding is taken as real and the box for zeros isn't offered. The
  headlines are 0, $0 and "Over 10 years". With "Notes", they are D's.
- Downloads differ too. Add Apr 2026 to D, and download it. That reopens as 1,085 and $68,955. With an
  empty "Notes" column at its end, April is dropped, as the dialog says, and it gives D's headlines.

**5. The table of intakes can hide rows, with no way to page to them.**

- Input: paste 26 months, and choose 10 rows per page under "Which intakes pay for themselves". Then
  remove the latest month, or paste a table of 14 months.
- Right: every intake is listed, or can be paged to.
- Seen: just ten are listed, and the pager and the number of rows are gone. A reload brings them back.

**6. Sorting by the longest time to repay puts the worst intake last.**

- Input: in the example, type 9000000 as January 2026's ad spend, and press "Time to repay" twice.
- Right: January's "Over 10 years" comes first, since it is the longest.
- Seen: the list runs from 15.9 months down to 8.0, and then has "Over 10 years".

### For the owner to decide

Each of these follows a stated rule or a known limit, and each could hurt someone. I tried them all.

1. **Should a 0 among cancellations mean that everyone left?** A spreadsheet writes no cancellations
   as 0, and not as -0. With D, add Apr 2026 and paste -36, 0, -150 and 300 down its calendar
   column. February's intake is emptied, and the headlines become 589, $44,820 and "Over 10 years", with no flag.
2. **Should the page say where it can't compare losses?** It needs three intakes at an age, so the
   two oldest ages are never judged. In the case above it says "Nothing stands out. No intake or
   calendar month lost clearly more than the others", though February lost 400 of 400. In the example,
   looking 12 months ahead, 23 typed for November 2025's last count of 235 takes the subscribers from
   2,995 to 486. It gets no flag and no finding.
3. **Should one count in a month make that month's padding real?** Take D padded with zeros to month
   3, and add `2026-04,12,0,0,0` for a month that has just begun. April's zeros are kept, though the
   box for real zeros is unticked, and the headlines are 0 and $208.
4. **Should a new table warn that it erases typed ad spend and exclusions?** With $200,000 typed for
   January, pasting D again moves the time to repay from "Over 10 years" to 9.1 months. The dialog
   doesn't mention it, and Undo doesn't outlast a reload.
5. **Should the dialog show the ad spend that it read?** 950.125 is read as $950,125, which makes D
   take "Over 10 years". `~200000` is read as blank, so the usual cost is used unannounced.
6. **Should a line of CSV over the grid be one number?** `600,480` on March's sign-ups gives 600,480
   sign-ups, and a revenue of $24,786,874.
7. **Should unclear months be refused?** A first intake dated `1/6/2026`, above `2/1/2026` and
   `3/1/2026`, goes to June. Rows for `Jan-Mar 2026` and `Apr-Jun 2026` are read as single months.
   A row for `2026-04 forecast` is taken as counted. The dialog's span of months is the only sign.
8. **Should a row with disputed counts still feed the rates?** D with 80 for its 800 flags the 720,
   learns from the 80, and gives 34 and $8,870. The flag is shown. So are the flags that come from a
   headerless calendar table padded with zeros, and from a budget's lines without their headings.

## 2027-01-08, a second review, at 75225fd

I drove the release build in Chromium, and looked where the review above didn't. Its bugs and
questions still stand, since the code is the same. I tried the findings on triangles built from a
known answer and on 300 random ones, the price fields, keys that reach past the cell editor, files
in other encodings, a German locale, and an emulated phone and print view.

I found nothing wrong with fast typing, a full store, a save from before the budget, a frozen tab,
or going Back after another tab's edit. In 25 random sessions, Undo and Redo retraced every step, and
the download reopened with the same counts. With 120 months and over a hundred findings, an edit took
about 1 s. A killed browser lost an edit from 8 s before, but also a value that I stored by hand, so
that is Chromium's doing. I didn't try another browser, a real phone or a screen reader.

Table D is the one above. Cases with D look 3 months ahead, and all have the example's prices.

### Bugs, worst first

**1. Ctrl+Z on a mistyped count keeps the mistake, and takes back the price instead.**

- Input: with D, type 25 over the monthly price and press Enter, which gives 1,205, $100,812 and
  6.0 months. Pick February's 400, type `3` by mistake, and press Ctrl+Z.
- Right: the 400 is back, or at worst nothing happens, and the price is still $25. README.md says of
  the grid that Ctrl+Z undoes.
- Seen: the 3 is saved over the 400. The focus jumps to the price, which shows 19.00, and the next
  click saves that too. The headlines are 787, $50,043 and 19.5 months, with no message, and a reload
  keeps them. If the last field typed in was the budget's usual sign-ups, its 400 goes back to 0 instead.

**2. Weak intakes are reported as bad calendar months.**

- Input: this table. The first three intakes lose 20% every month, and the others lose 10%.

      Month,0,1,2,3,4,5,6,7
      2026-05,1000,800,640,512,410,328,262,210
      2026-06,1000,800,640,512,410,328,262
      2026-07,1000,800,640,512,410,328
      2026-08,1000,900,810,729,656
      2026-09,1000,900,810,729
      2026-10,1000,900,810
      2026-11,1000,900
      2026-12,1000

- Right: May, June and July are weak intakes, or at worst nothing is reported. No row loses a larger
  share in one month than in another. Telling rows from diagonals is what SPEC.md is for, and
  README.md's "by chance" doesn't cover a table with no chance in it.
- Seen: "Bad calendar month" for August and for July, and no weak intake. With random losses at those
  rates, 3 of 20 tables got a bad month too.

**3. Two good months make the ordinary months bad, and ordinary intakes weak.**

- Input: twelve intakes of 1,000, from January 2026. Each loses 10% a month, rounded, except that all
  lose just 2% in June and in October. So January's row is 1000, 900, 810, 729, 656, 643, 579, 521,
  469, 460, 414, 373. Look 12 months ahead.
- Right: no weak intake, since all are alike. The usual loss is 10%, as in 52 of the 66 cells.
- Seen: five bad months, three weak intakes and an odd cell, such as "Lost 100, against a usual 20".
  Excluding them, as the panel invites, takes the subscribers from 2,625 to 6,085.
- Two good intakes do it too. If January's and February's lose 2% a month and the other ten lose 10%,
  eight of the ten are weak. With random losses, 4 of 20 such tables had seven or more weak intakes.

**4. A cell that lost less than usual is listed as an unusual loss.**

- Input:

      2026-01,2000,1800,1440,1296,1037
      2026-02,2000,1800,1620,1134
      2026-03,200,180,126
      2026-04,2000,1800
      2026-05,1000

- Right: either no finding, or one whose figures show a loss that is well above the usual.
- Seen: the only finding is "Odd cell, Jan 2026, month 2. Lost 360, against a usual 361." One of the
  random triangles had "Lost 243, against a usual 272". Others had a bad month that was "Worse in 2 of
  4 intakes", where README.md asks for two thirds.

**5. The download of a single intake can lose its last zeros when it is reopened.**

- Input: look 3 months ahead, by age. Paste the header `Month,Sign-ups,1,2,3` and the one row
  `2026-01,100,80,50,10`. Type 0 over the 10, download the grid, and paste that file as a table.
- Right: the same four counts, and 0 subscribers. README.md says that a download keeps its zeros.
- Seen: the file has no ~, and its 0 is dropped unless the box for real zeros is ticked. April shows a
  projected 31, and the headlines are 12 and $1,197.

### For the owner to decide

1. **Should the right arrow finish an entry, as it does in a spreadsheet?** Up and down do. With D,
   pick February's sign-ups and type 550, →, 440, Enter. The one cell holds 550,440, unflagged, and
   the time to repay is "Over 10 years".
2. **Should ad spend in a row with no counts be shown, or counted?** Give D's months $50,000, $90,000
   and $20,000, and leave February's counts empty. The $90,000 is accepted, isn't in the table of
   intakes, and is left out of the average cost, so the time to repay is 3.6 months. With 0 typed as
   February's sign-ups, it is 12.4.
3. **Should a table be refused if a count looks split at its thousands comma?** Type D with a comma
   and a space between cells, as the placeholder does, and end it with `2026-03, 1,000`. March gets
   1 sign-up, unflagged. The only sign is the box for real zeros.
4. **Should the dialog warn of these two common layouts?** Both are accepted with no warning.
   - "Month 1" is the sign-up month, and so repeats "Sign-ups". D written that way ends in April, and
     gives 1,030, $70,407 and 8.7 months.
   - The sizes are followed by percentages with no % sign. D with 80, 72 and 80 for its later counts
     gives 163, $10,339 and "Over 10 years".
5. **Should the price fields take more, or say what they take?** A price of `$25` and a margin of
   `62.5` get only "This isn't valid", and the old values come back. The ad spend fields take a $.
6. **Should a CSV file in Windows' own encoding open?** D with one "é" or "£" in it is refused as
   "That isn't a small CSV file", as is a UTF-16 file. Nothing is lost.
7. **Should a printed grid have all of its columns?** In a print view 740 pixels wide, the example by
   calendar month is cut off in October 2026, before the latest counts and the months to come.
