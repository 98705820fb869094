// The three answers, and how far the exclusions have moved each.
import ../rules/flags
import ../rules/forecast { Outlook }
import ../rules/wording
import ../state/book
import ../state/display

pub view Headlines() {
  <section class="panel" aria-label="Outlook">
    if book.projected is some(shown) and book.with_nothing_excluded is some(base) {
      <dl aria-live="polite">
        <Subscribers outlook={shown.total} base={base.total}/>
        <Revenue outlook={shown.total} base={base.total}/>
        <Payback outlook={shown.total} base={base.total}/>
      </dl>
    } else {
      <p>{why_no_forecast()}</p>
    }
  </section>
}

pub fn why_no_forecast() -> Str {
  if book.with_nothing_excluded is none {
    "There is nothing to project yet. Enter counts for two months running in any row."
  } else {
    "Everything is excluded, so there is nothing to project from."
  }
}

view Subscribers(outlook: Outlook, base: Outlook) {
  latest = book.counts.latest()
  gain = outlook.paying_later.round() - base.paying_later.round()
  about = if flags.is_fully_counted(book.counts, latest) { "the" } else { "an estimated" }

  <div>
    <dt>"Still paying in {book.month_text(latest + display.horizon)}"</dt>
    <dd class="figure">{wording.whole(outlook.paying_later)}</dd>
    <dd class="basis">
      "of {about} {wording.whole(outlook.paying_now)} in {book.month_text(latest)}"
    </dd>
    <Effect change={gain} size={wording.whole(gain.abs())}/>
  </div>
}

view Revenue(outlook: Outlook, base: Outlook) {
  gain = outlook.revenue.round() - base.revenue.round()

  <div>
    <dt>"Revenue, next {display.horizon} months"</dt>
    <dd class="figure">{book.money_text(outlook.revenue)}</dd>
    <dd class="basis">"without any new sign-ups"</dd>
    <Effect change={gain} size={book.money_text(gain.abs())}/>
  </div>
}

view Payback(outlook: Outlook, base: Outlook) {
  <div>
    <dt>"Time to repay advertising"</dt>
    <dd class="figure">{wording.payback(outlook.payback)}</dd>
    <dd class="basis">
      "at an average of {book.prices.currency.sign}{wording.with_cents(book.average_cost)} a sign-up"
    </dd>
    if outlook.payback is some(months) and base.payback is some(base_months) {
      delay = months.round_to(1) - base_months.round_to(1)
      <Effect change={delay} size={wording.payback(delay.abs())} up="later" down="sooner"/>
    } else if outlook.payback != base.payback {
      <dd class="effect">"{wording.payback(base.payback)} without exclusions"</dd>
    }
  </div>
}

view Effect(change: F64, size: Str, up: Str = "more", down: Str = "less") {
  if book.excluded.is_empty() { return }

  <dd class="effect">
    if change == 0.0 { "No change" } else { "{size} {if change > 0.0 { up } else { down }}" }
    " with exclusions"
  </dd>
}
