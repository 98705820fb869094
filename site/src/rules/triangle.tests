import ./fixtures { gap, triangle_of }

fn flagged(counts: List<Int>) -> List<Size> { triangle_of([counts]).intakes[0].flagged_ages() }

test "a count is flagged if it is above any earlier one" {
  expect flagged([100, 80, 80, 0, 0]) == []
  expect flagged([100, 101]) == [1]
  expect flagged([100, 80, 95, 90, 70]) == [2, 3]
  expect flagged([gap, 80, gap, 81]) == [3]
}

type Loss = Int where 0 <= it <= 100
type Position = Int where 1 <= it <= 5
type Typo = dropped_digit | zero | extra_digit

test "one mistyped count, with two good ones after it, is the only one flagged" (
  months: [(Loss, Bool); 8],
  mistyped: Position,
  typo: Typo,
) {
  var typed = List<Int>(), wrong_ages = List<Size>(), paying = 1000
  for at, (lost, follows_a_blank) in months {
    paying -= lost
    if follows_a_blank { typed.push(gap) }
    if at == mistyped {
      wrong_ages.push(typed.size)
      typed.push(match typo {
        :dropped_digit => paying / 10
        :zero => 0
        :extra_digit => paying * 10
      })
    } else {
      typed.push(paying)
    }
  }

  expect flagged(typed) == wrong_ages
}

test "adding a month adds a blank diagonal and a row" {
  var grown = triangle_of([[100, 80], [50]])
  grown.add_month()
  expect grown == triangle_of([[100, 80, gap], [50, gap], [gap]])
}

test "a saved triangle reads back, unless its shape is wrong" {
  saved = triangle_of([[100, gap], [50]])
  text = json.encode(saved)
  expect json.try_decode<Triangle>(text) == saved
  expect json.try_decode<Triangle>(text.replace("[50]", "[50,40]")) is none
}
