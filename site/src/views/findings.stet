// What is unusual in the triangle, in words, with a switch to exclude each thing.
import ../rules/diagnosis { Finding }
import ../rules/flags { Flag }
import ../rules/scope { Scope }
import ../rules/survival
import ../rules/triangle { Place }
import ../rules/wording
import ../state/book
import ../state/cursor

pub view Findings() {
  live findings = book.diagnosed.findings
  live flagged = Flag.all.sum(flag => flags.flagged_total(book.counts, flag))
  live by_hand = book.excluded.filter(part => not book.blamed.has(part))

  <section class="panel" aria-labelledby="findings-title">
    <header class="row">
      <h2 id="findings-title">"Unusual losses"</h2>
      if @flagged > 0 {
        <span class="badge danger end">"{@flagged.with_noun("count", "counts")} flagged"</span>
      }
    </header>
    if book.diagnosed.losses.is_empty() and @findings.is_empty() {
      <p>"It’s too early to tell. That takes three intakes with counts at the same ages."</p>
    } else if @findings.is_empty() {
      <p>"Nothing stands out. No intake or calendar month lost clearly more than the others."</p>
    } else {
      <p>"Exclude what won’t happen again, and the projection stops learning from it."</p>
    }
    <ul tabindex="-1">
      for finding in @findings {
        <Card part={finding.scope} verdict={verdict(finding.scope)} detail={detail(finding)}/>
      }
      for part in @by_hand key part { <Card part={part} verdict="Your choice" detail=""/> }
      for row in 0..book.counts.intakes.size {
        for flag in Flag.all { <Flagged row={row} flag={flag}/> }
      }
    </ul>
  </section>
}

table verdict(part: Scope) -> Str {
  :intake(_) => "Weak intake"
  :month(_)  => "Bad calendar month"
  :cell(_)   => "Odd cell"
}

fn detail(finding: Finding) -> Text {
  most = "{finding.cells_above_usual} of {finding.cells}"
  spread = match finding.scope {
    :intake(_) => "Worse at {most} ages."
    :month(_) => "Worse in {most} intakes."
    :cell(_) => "No row or month explains it yet."
  }

  "Lost {finding.losses.lost.with_commas()}, against a usual {wording.whole(finding.losses.expected)}. {spread}"
}

view Card(part: Scope, verdict: Str, detail: Str) {
  live name = wording.scope_name(part, book.counts)

  <li class={tone(part)}>
    <Shape part={part}/>
    <div><small>{verdict}</small><Name part={part}/></div>
    <label>
      <input
        type="checkbox"
        role="switch"
        aria-label="Exclude {@name}"
        checked={book.excluded.has(part)}
        on.change={book.set_excluded(part, checked)}
      />
      "Exclude"
    </label>
    if not detail.is_empty() { <p class="detail">{detail}</p> }
  </li>
}

view Name(part: Scope) {
  <h3>
    <button class="link" on.click={show(part)}>{wording.scope_name(part, book.counts)}</button>
  </h3>
}

// A flagged count has no loss, and what was excluded by hand may have none.
fn show(part: Scope) {
  cursor.go_to(survival.first_loss(book.counts, part) else part.start())
}

// The class that gives a kind of finding its color.
pub table tone(part: Scope) -> Literal {
  :intake(_) => "tone-intake"
  :month(_)  => "tone-month"
  :cell(_)   => "tone-cell"
}

// A tiny triangle with a row, a diagonal or a cell picked out.
view Shape(part: Scope) {
  picked: Scope = match part {
    :intake(_) => :intake(1)
    :month(_) => :month(3)
    :cell(_) => :cell(Place { row: 1, age: 1 })
  }

  <svg viewBox="0 0 5 5" aria-hidden="true">
    for row in 0..5 {
      for age in 0..5 - row {
        <rect
          x={age}
          y={row}
          width="0.85"
          height="0.85"
          rx="0.15"
          class.picked={picked.covers(Place { row, age })}
        />
      }
    }
  </svg>
}

table flag_verdict(flag: Flag) -> Str {
  :too_high => "A count that grows"
  :too_low  => "A count that is too low"
}

// One card covers all of a row's counts with the same flag, since one typo can flag several.
view Flagged(row: Size, flag: Flag) {
  intake = book.counts.intakes[row]
  flagged = flags.flagged_ages(intake, flag)
  first = flagged.first() else return
  place = Place { row, age: first }
  name = wording.scope_name(:cell(place), book.counts)

  <li class="tone-flagged">
    <span class="mark" aria-hidden="true">{wording.flag_mark(flag)}</span>
    <div>
      <small>{flag_verdict(flag)}</small>
      <Name part={:cell(place)}/>
    </div>
    <button
      class="small"
      aria-label="Fix {name}"
      on.click={
        cursor.select(place)
        cursor.begin_edit()
      }
    >
      "Fix"
    </button>
    <p class="detail">
      {wording.flag_reason(intake.counts, first, flag)}
      if flagged.size > 1 { " This row has {flagged.size} such counts." }
    </p>
  </li>
}
