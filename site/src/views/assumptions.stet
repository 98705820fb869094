// The prices and the horizon. Each takes effect when its field is left, or at Enter.
import ../state/book
import ../state/display

pub view Assumptions() {
  live sign = Text(book.prices.currency.sign)

  <section class="panel" aria-label="Assumptions">
    <label>
      "Monthly price ({@sign})"
      <input
        inputmode="decimal"
        value={book.prices.price}
        on.change={book.change_prices(it => it.price = value)}
      />
    </label>
    <label>
      "Gross margin (%)"
      <input
        inputmode="numeric"
        value={book.prices.margin_percent}
        on.change={book.change_prices(it => it.margin_percent = value)}
      />
    </label>
    <label>
      "Ads per sign-up ({@sign})"
      <input
        inputmode="decimal"
        data-tip="For each intake that has no ad spend of its own"
        value={book.prices.cost_per_sign_up}
        on.change={book.change_prices(it => it.cost_per_sign_up = value)}
      />
    </label>
    <label>
      "Look ahead"
      <select value={display.horizon} on.change={display.set_horizon(value)}>
        for months in [3, 6, 12, 24, 36] { <option value="{months}">"{months} months"</option> }
      </select>
    </label>
  </section>
}
