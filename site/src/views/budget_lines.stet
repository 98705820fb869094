// The budget's table. It can't be sorted, since the running total only reads in order.
import extra/data_table
import ../rules/budget { Line }
import ../rules/wording
import ../state/book
import ./plan_fields { OwnAdSpend, OwnSignUps }

const columns = [
  ("month", "Month"),
  ("sign_ups", "Sign-ups"),
  ("ad_spend", "Ad spend"),
  ("existing", "From existing intakes"),
  ("planned", "From the plan"),
  ("subscribers", "All subscribers"),
  ("revenue", "Revenue"),
  ("net", "Net"),
  ("running_total", "Running total"),
].map(((field, label)) => data_table.column(field, label, sortable: false))

pub view BudgetLines(lines: List<Line>) {
  live one_page = data_table.Query { page_size: lines.size }
  live table = data_table.table(lines, line => "{line.month}", columns, @one_page)

  <data_table.Table table={@table} label="Budget" cards={false} class="pin-first">
    view cell(line, field) { <Figure line={line} field={field}/> }
  </data_table.Table>
}

view Figure(line: Line, field: Str) {
  match field {
    "month" => "{wording.month(line.month)}"
    "sign_ups" => <OwnSignUps line={line}/>
    "ad_spend" => <OwnAdSpend line={line}/>
    "existing" => "{wording.whole(line.existing)}"
    "planned" => "{wording.whole(line.planned)}"
    "subscribers" => "{wording.whole(line.subscribers)}"
    "revenue" => "{book.money_text(line.revenue)}"
    "net" => "{book.money_text(line.net)}"
    else => <b class.danger={line.running_total.round() < 0.0}>
      {book.money_text(line.running_total)}
    </b>
  }
}
