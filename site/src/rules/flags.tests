import ./fixtures { gap, triangle_of }

fn flagged(counts: List<Int>) -> List<Size> {
  intake = triangle_of([counts]).intakes[0]
  Flag.all.flat_map(flag => flagged_ages(intake, flag)).sorted()
}

test "a count is flagged if it is above the last unflagged one" {
  expect flagged([100, 80, 80, 0, 0]) == []
  expect flagged([100, 101]) == [1]
  expect flagged([100, 80, 105, 90, 70]) == [2, 3]
  expect flagged([gap, 80, gap, 81]) == [3]
}

// A row's flags, with ^ for too high, v for too low and a dot for neither.
fn marks(counts: List<Count?>) -> Text {
  List
    .filled_by(counts.size, age => match flag_at(counts, age) {
      some(:too_high) => "^"
      some(:too_low) => "v"
      none => "."
    })
    .join("")
}

test "a count is too low if the next two are above it, and no higher than the last unflagged one" {
  expect marks([500, 41, 365]) == "..^"
  expect marks([50, 410, 365, 340]) == ".^^^"
  expect marks([500, 0, none, 365, 340]) == ".v..."
  expect marks([500, 41, 500, 500]) == ".v.."
  expect marks([500, 41, 100, 365, 340]) == ".vv.."
  expect marks([500, 41, 340, 365]) == ".v.^"
  expect marks([500, 410, 3650, 3400, 320]) == "..^^."
  expect marks([100, 80, 95, 90, 70]) == ".v..."
  expect marks([none, 50, 410, 365]) == "..^^"
  expect marks([500, 41, 501, 340]) == "..^^" and marks([500, 41, 365, 501]) == "..^^"
  expect marks([500, 41, 365, 41]) == "..^."
  expect marks([500, 41, each(41, 36), 340, 320]) == "...^^"
}

type Loss = Int where 0 <= it <= 100
type Position = Int where 1 <= it <= 5
type Typo = dropped_digit | zero | extra_digit

test "one mistyped count, with two good ones after it, is the only one flagged" (
  months: [(Loss, Bool); 8],
  mistyped: Position,
  typo: Typo,
) {
  var typed = List<Int>(), wrong_ages = List<Size>(), paying = 1000
  for at, (lost, follows_a_blank) in months {
    paying -= lost
    if follows_a_blank { typed.push(gap) }
    if at == mistyped {
      wrong_ages.push(typed.size)
      typed.push(match typo {
        :dropped_digit => paying / 10
        :zero => 0
        :extra_digit => paying * 10
      })
    } else {
      typed.push(paying)
    }
  }

  expect flagged(typed) == wrong_ages
}
