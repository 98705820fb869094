import time { YearMonth }
import ./example
import ./fixtures { triangle_of }

const may = YearMonth { year: 2026, month: 5 }

test "work that was saved before there were plans opens with an empty one" {
  saved =
    `{"counts":{"first_month":"2026-01","months":2,"intakes":[{"counts":[9,8]},{"counts":[7]}]},`
      + `"excluded":[],"prices":{"currency":"dollar","price":19,"margin_percent":80,"cost_per_sign_up":85},`
      + `"is_example":false}`
  expect json.decode<Workbook>(saved)
    == Workbook { counts: triangle_of([[9, 8], [7]]), prices: example.prices, plan: Plan {} }
}

test "a plan reads back as it was saved" (intended: Plan) {
  book = Workbook { counts: triangle_of([[9, 8]]), prices: example.prices, plan: intended }
  expect json.decode<Workbook>(json.encode(book)) == book
}

test "zero is an entry, and clearing it leaves no trace" {
  var intended = Plan { usual_sign_ups: 400 }
  intended.set_sign_ups(may, 0)
  intended.set_ad_spend(may, 0)
  expect intended.sign_ups(may) == 0 and intended.own_ad_spend.get(may) == 0
  intended.set_sign_ups(may, none)
  intended.set_ad_spend(may, none)
  expect intended.sign_ups(may) == 400 and intended == Plan { usual_sign_ups: 400 }
}
