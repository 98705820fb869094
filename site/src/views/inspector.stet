// Explains the selected cell, and lets it be excluded alone, with its row or with its diagonal.
import ../rules/flags
import ../rules/scope { Scope }
import ../rules/survival { Step }
import ../rules/triangle { Place }
import ../rules/wording
import ../state/book
import ../state/cursor

pub view Inspector() {
  <div class="inspector">
    if cursor.selected is some(place) {
      <p>
        <b>"{book.month_text(place.row)} sign-ups in {book.month_text(place.row + place.age)}"</b>
        <span class="explanation">
          {explanation(place)}
          if book.is_excluded_sign_ups(place) {
            " This intake is excluded from the rates and the average cost."
          }
        </span>
      </p>
      if book.counts.has(place) { <Actions place={place}/> }
    } else {
      <p class="muted">
        <span>
          "Pick any cell to see what is behind it. Type over a count to change it, or press "
          <kbd>"X"</kbd>
          " to exclude it. If 72 canceled that month, you can type "
          <kbd>"-72"</kbd>
          "."
        </span>
      </p>
    }
  </div>
}

view Actions(place: Place) {
  <div class="row">
    <button class="small" on.click={cursor.begin_edit()}>"Edit count"</button>
    if place.age > 0 { <Exclude part={:cell(place)} noun="cell"/> }
    <Exclude part={:intake(place.row)} noun="intake"/>
    if place.age > 0 {
      <Exclude part={:month(place.row + place.age)} noun="month"/>
    }
  </div>
}

view Exclude(part: Scope, noun: Str) {
  <button
    class="small"
    aria-pressed={book.excluded.has(part)}
    on.click={book.toggle_excluded(part)}
  >
    "Exclude {noun}"
  </button>
}

fn explanation(place: Place) -> Text {
  row = book.counts.intakes[place.row].counts
  count = book.counts.count(place) else return explain_blank(place)
  if flags.flag_at(row, place.age) is some(flag) {
    return wording.flag_reason(row, place.age, flag)
  }

  if place.age == 0 { return "{count.with_commas()} signed up." }

  match survival.step_into(book.counts, place) {
    some(step) => explain_step(step)
    none => {
      reason = match row[place.age - 1] {
        none => "is blank"
        some(0) => "had nobody"
        some(_) => "is flagged"
      }

      "{count.with_commas()} were paying. The month before {reason}, so no loss is measured."
    }
  }
}

fn explain_step(step: Step) -> Text {
  share = wording.percent(F64(step.lost()) / F64(step.before), places: 1)
  lost = "Lost {step.lost().with_commas()} of {step.before.with_commas()}, or {share}."
  losses = book.diagnosed.losses.get(step.place) else return lost
  usual = wording.percent(losses.expected / F64(step.before), places: 1)
  "{lost} About {usual} is usual at month {step.place.age}."
}

fn explain_blank(place: Place) -> Text {
  row = book.counts.intakes[place.row].counts
  has_start = row[..min(place.age, row.size)].any(count => count is not none)
  if not has_start {
    return "There is no earlier count in this row to project from."
  }

  projected = book.projected else return "There are no survival rates to project with."

  rate = projected.rates[place.age]
  levels = projected.intakes[place.row].levels
  source = if rate.intakes == 0 {
    "borrowed from nearby ages"
  } else {
    "measured on {rate.intakes.with_noun("intake", "intakes")}"
  }

  "Projected at {wording.whole(levels[place.age])}. The renewal rate at month {place.age} is "
    + "{wording.percent(rate.kept, places: 1)}, {source}."
}
