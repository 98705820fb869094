// The plan, and what it comes to in each month.
import browser
import icons { Icon }
import ../rules/exporting
import ../rules/triangle { Place }
import ../state/book
import ../state/cursor
import ./budget_lines { BudgetLines }
import ./budget_summary { BudgetSummary }
import ./budget_target { Target }
import ./headlines
import ./plan_fields { UsualSignUps }

pub view BudgetPanel() {
  <section id="budget" class="panel">
    <hgroup>
      <h2>"Budget"</h2>
      <p>
        "Plan the sign-ups to come. Any month can have its own sign-ups and ad spend, and what you "
        "leave in lighter type follows the usual sign-ups and their average cost."
      </p>
    </hgroup>
    <MissingSignUps/>
    <div class="questions"><UsualSignUps/><Target/></div>
    if book.budgeted is some(found) {
      <BudgetSummary found={found}/>
      <BudgetLines lines={found.lines}/>
      <button
        class="small download"
        on.click={Files.download(File([exporting.write_budget(found)], "budget.csv"))}
      >
        <Icon name={icons.download}/>"Download the budget"
      </button>
    } else {
      <p class="no-forecast">"{headlines.why_no_forecast()} Your plan is kept."</p>
    }
  </section>
}

// The plan for a month stops counting once that month is in the grid.
view MissingSignUps() {
  latest = book.counts.latest()

  if book.counts.count(Place { row: latest, age: 0 }) is not none { return }

  <p class="alert warning">
    <span>
      "The sign-ups for {book.month_text(latest)} are missing. The budget starts after that month, "
      "and needs them in the grid."
    </span>
    <button class="small" on.click={select_latest_sign_ups()}>
      "Enter {book.month_text(latest)} sign-ups"
    </button>
  </p>
}

fn select_latest_sign_ups() {
  book.add_missing_rows()
  cursor.go_to(Place { row: book.counts.latest(), age: 0 })
}
