// Each intake's own outlook, with a field for what it cost to win.
import fields
import time { YearMonth }
import extra/data_table { column }
import ../rules/flags
import ../rules/forecast { Forecast, Outlook }
import ../rules/reading
import ../rules/triangle { Money }
import ../rules/wording
import ../state/book
import ../state/display
import ./clearable

const usual_page_size = data_table.Query {}.page_size

// `is_counted` says that the latest month has a sound count.
data Line {
  row: Size,
  month: YearMonth,
  sign_ups: Int?,
  is_counted: Bool,
  ad_spend: F64?,
  own_spend: Money?,
  outlook: Outlook,
  is_repaid: Bool,
}

Line is fields.Fields

pub view Intakes() {
  live columns = [
    column("month", "Signed up"),
    column("sign_ups", "Sign-ups"),
    column("outlook.paying_now", "Paying in {book.month_text(book.counts.latest())}"),
    column("outlook.paying_later", "In {book.month_text(book.counts.latest() + display.horizon)}"),
    column("outlook.revenue", "Revenue until then"),
    column("ad_spend", "Ad spend ({book.prices.currency.sign})"),
    column("outlook.payback", "Time to repay"),
  ]
  live all_lines = book.projected.map(it => lines(it)) else []
  live table = data_table.table(@all_lines, line => "{line.row}", @columns, default_sort: "month")

  if book.projected is none { return }
  <section id="intakes" class="panel">
    <h2>"Which intakes pay for themselves"</h2>
    <p>
      "Type what you really spent on a month’s advertising, or leave it to the cost per sign-up."
    </p>
    <data_table.Table table={@table} label="Intakes" cards={false} class="pin-first">
      view cell(line, field) { <Figure line={line} field={field}/> }
    </data_table.Table>
    if @all_lines.size > usual_page_size { <data_table.Footer table={@table}/> }
  </section>
}

fn lines(projected: Forecast) -> List<Line> {
  var found = List<Line>()
  for row, intake in book.counts.intakes {
    if not intake.has_counts() { continue }
    found.push(Line {
      row,
      month: book.counts.month(row),
      sign_ups: intake.counts[0],
      is_counted: flags.sound_count(intake.counts, intake.counts.size - 1) is not none,
      ad_spend: book.prices.ad_spend(intake),
      own_spend: intake.ad_spend,
      outlook: projected.intakes[row].outlook,
      is_repaid: projected.intakes[row].is_repaid,
    })
  }

  found
}

view Figure(line: Line, field: Str) {
  match field {
    "month" => {
      {wording.month(line.month)}
      if book.blamed.has(:intake(line.row)) { <span class="badge warning">"Weak"</span> }
    }
    "sign_ups" => "{line.sign_ups?.with_commas() else "–"}"
    "outlook.paying_now" => <span class.estimate={not line.is_counted}>
      {wording.whole(line.outlook.paying_now)}
    </span>
    "outlook.paying_later" => <span class="estimate">
      {wording.whole(line.outlook.paying_later)}
    </span>
    "outlook.revenue" => <span class="estimate">{book.money_text(line.outlook.revenue)}</span>
    "ad_spend" => <SpendField line={line}/>
    else => <Payback line={line}/>
  }
}

view SpendField(line: Line) {
  <input
    aria-label="Ad spend for {wording.month(line.month)}"
    inputmode="decimal"
    placeholder={line.ad_spend.map(wording.whole)}
    value={line.own_spend.map(wording.entered) else ""}
    on.change={clearable.submit(
      value,
      read: reading.money,
      refusal: "“{value}” isn’t an amount of money.",
      save: spend => book.set_ad_spend(line.row, spend),
    )}
  />
}

view Payback(line: Line) {
  if line.sign_ups is none {
    "Needs its sign-ups"
  } else if line.outlook.payback_age() is some(age) {
    <span class.estimate={not line.is_repaid}>"{wording.payback(line.outlook.payback)} "</span>
    <span class="badge when" class.success={line.is_repaid}>
      "{if line.is_repaid { "Repaid" } else { "Due" }} {book.month_text(line.row + age)}"
    </span>
  } else {
    <span class="badge when danger">{wording.payback(none)}</span>
  }
}
