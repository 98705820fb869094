// The plan's fields. Each takes effect when it is left, or at Enter, and a blank restores its
// default.
import ../rules/budget { Line }
import ../rules/reading { NotACount }
import ../rules/wording
import ../state/book
import ./clearable

pub view UsualSignUps() {
  <label>
    "Usual sign-ups a month"
    <input
      inputmode="numeric"
      value={book.intended.usual_sign_ups.with_commas()}
      on.change={clearable.submit(
        value,
        read: reading.count,
        refusal: NotACount { typed: value }.message(),
        save: count => book.change_plan(it => it.usual_sign_ups = count else 0),
      )}
    />
  </label>
}

pub view OwnSignUps(line: Line) {
  <input
    class="own"
    aria-label="Planned sign-ups for {wording.month(line.month)}"
    inputmode="numeric"
    placeholder={book.intended.usual_sign_ups.with_commas()}
    value={book.intended.own_sign_ups.get(line.month)?.with_commas() else ""}
    on.change={clearable.submit(
      value,
      read: reading.count,
      refusal: NotACount { typed: value }.message(),
      save: count => book.change_plan(it => it.set_sign_ups(line.month, count)),
    )}
  />
}

pub view OwnAdSpend(line: Line) {
  live own = book.intended.own_ad_spend.get(line.month)

  <input
    class="own"
    aria-label="Planned ad spend for {wording.month(line.month)}"
    inputmode="decimal"
    placeholder={book.money_text(F64(line.sign_ups) * book.average_cost)}
    value={@own.map(spend => "{book.prices.currency.sign}{wording.entered(spend)}") else ""}
    on.change={clearable.submit(
      value,
      read: reading.money,
      refusal: "“{value}” isn’t an amount from 0 to 999,999,999,999.",
      save: spend => book.change_plan(it => it.set_ad_spend(line.month, spend)),
    )}
  />
}
