// The plan's fields. Each takes effect when it is left, or at Enter, and a blank restores its
// default.
import widgets/toasts
import ../rules/budget { Line }
import ../rules/plan { Plan }
import ../rules/reading { NotACount }
import ../rules/triangle { Count }
import ../rules/wording
import ../state/book

pub view UsualSignUps() {
  <label>
    "Usual sign-ups a month"
    <input
      inputmode="numeric"
      value={book.intended.usual_sign_ups.with_commas()}
      on.change={save_sign_ups(value, (edit it, count) => it.usual_sign_ups = count else 0)}
    />
  </label>
}

pub view OwnSignUps(line: Line) {
  <input
    class="own"
    aria-label="Planned sign-ups for {wording.month(line.month)}"
    inputmode="numeric"
    placeholder={book.intended.usual_sign_ups.with_commas()}
    value={book.intended.own_sign_ups.get(line.month)?.with_commas() else ""}
    on.change={save_sign_ups(value, (edit it, count) => it.set_sign_ups(line.month, count))}
  />
}

// The grid reads "~600" and "-" as blanks. Here that would erase an entry, so they are refused.
fn save_sign_ups(text: Str, put: fn(edit Plan, Count?)) {
  count = reading.count(text)
  if count is none and not text.is_blank() {
    return toasts.show(NotACount { typed: text }.message(), kind: :error)
  }

  book.change_plan(it => put(edit it, count))
}

pub view OwnAdSpend(line: Line) {
  live own = book.intended.own_ad_spend.get(line.month)

  fn save(text: Str) {
    spend = reading.money(text)
    if spend is none and not text.is_blank() {
      return toasts.show("“{text}” isn’t an amount from 0 to 999,999,999,999.", kind: :error)
    }

    book.change_plan(it => it.set_ad_spend(line.month, spend))
  }

  <input
    class="own"
    aria-label="Planned ad spend for {wording.month(line.month)}"
    inputmode="decimal"
    placeholder={book.money_text(F64(line.sign_ups) * book.average_cost)}
    value={@own.map(spend => "{book.prices.currency.sign}{wording.entered(spend)}") else ""}
    on.change={save(value)}
  />
}
