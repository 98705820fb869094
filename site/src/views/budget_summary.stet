// What the budget comes to, and the cash that it needs on the way.
import ../rules/budget { Budget, Line }
import ../rules/cash
import ../rules/wording
import ../state/book

pub view BudgetSummary(found: Budget) {
  last = found.last_line()
  span = "over {found.lines.size} months"

  <div>
    <dl aria-live="polite">
      <Total
        name="Subscribers"
        figure={wording.whole(last.subscribers)}
        note="in {wording.month(last.month)}"
      />
      <Total name="Revenue" figure={book.money_text(found.revenue)} note={span}/>
      <Total name="Ad spend" figure={book.money_text(found.ad_spend)} note={span}/>
      <Cash lines={found.lines}/>
    </dl>
    <p>"Net is the gross margin, less the ad spend. Other costs are left out."</p>
  </div>
}

view Cash(lines: [Line]) {
  if cash.shortfall(lines.map(line => line.running_total)) is some(needed) {
    recovery = match needed.recovered {
      some(at) => "recovered from {wording.month(lines[at].month)}"
      none => "not recovered within the look ahead"
    }

    <Total
      name="Cash needed"
      figure={book.money_text(needed.amount)}
      note="in {wording.month(lines[needed.deepest].month)}, and {recovery}"
    />
  } else {
    <Total name="Cash needed" figure="None" note="the running total never goes below zero"/>
  }
}

view Total(name: Str, figure: Str, note: Str) {
  <div>
    <dt>{name}</dt>
    <dd class="total">{figure}</dd>
    <dd class="note">{note}</dd>
  </div>
}
