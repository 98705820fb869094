// Decides whether unusual losses run along a row, along a diagonal, or along neither.
//
// The clearest line is taken first, and its cells are set aside before the next is looked for. So a
// bad month doesn't get the intakes that it crosses blamed, nor the other way round. Unusually good
// lines are set aside before any of that, or they would be what is left to compare the rest with.
import ./comparing { Comparison, Losses, total }
import ./scope { Scope, is_covered }
import ./survival { Step }
import ./triangle { Place, Triangle }

// Losses have to be this many times the usual to be worth a mention.
const least_ratio = 1.25

// A good line's losses are at most this share of the middle intake's.
const most_good_ratio = 0.75

// These are in standard deviations. There are more cells than lines, so a cell has to pass more.
const line_surprise = 3.0
const cell_surprise = 4.0

const least_cells_for_scatter = 20

pub data Finding { key scope: Scope, losses: Losses, cells: Int, cells_above_usual: Int }

pub data Diagnosis { findings: List<Finding>, losses: Map<Place, Losses> }

// Exclusions play no part here, so a finding stays listed once it has been excluded.
pub fn diagnose(counts: Triangle) -> Diagnosis {
  steps_by_age = List.filled_by(counts.months, age => survival.evidence(counts, [], age))
  good = good_lines(steps_by_age)
  others = steps_by_age.map(steps => steps.filter(step => not is_covered(good, step.place)))
  var findings = List<Finding>()
  while clearest_line(unexplained(others, findings)) is some(line) { findings.push(line) }

  // A good line can have an odd cell too.
  findings.append(odd_cells(unexplained(steps_by_age, findings, good)))

  // What is usual is only known now that every finding has been set aside.
  compared = compare_all(steps_by_age, good + findings.map(it => it.scope))
  Diagnosis {
    findings: findings.map(finding => finding.measured_again(compared, good)),
    losses: Map.of(compared, it => (it.step.place, it.losses)),
  }
}

fn compare_all(steps_by_age: [List<Step>], set_aside: [Scope]) -> List<Comparison> {
  steps_by_age.flat_map(steps => comparing.compare(steps, set_aside))
}

fn unexplained(
  steps_by_age: [List<Step>],
  findings: [Finding],
  good: [Scope] = [],
) -> List<Comparison> {
  scopes = findings.map(it => it.scope)
  compare_all(steps_by_age, good + scopes).filter(it => not is_covered(scopes, it.step.place))
}

// Each cell is in one row and one diagonal.
fn lines_through(cells: [Comparison]) -> Map<Scope, List<Comparison>> {
  var lines = Map<Scope, List<Comparison>>()
  for cell in cells {
    place = cell.step.place
    lines.get_or_insert(:intake(place.row), []).push(cell)
    lines.get_or_insert(:month(place.row + place.age), []).push(cell)
  }

  lines
}

fn good_lines(steps_by_age: [List<Step>]) -> List<Scope> {
  var good = List<Scope>()
  for line, along in lines_through(
    steps_by_age.flat_map(steps => comparing.compare_with_middle(steps))
  ) {
    if is_good(along) { good.push(line) }
  }

  good
}

// One lucky cell doesn't make a line good, and one that trouble crosses doesn't spoil it.
fn is_good(line: [Comparison]) -> Bool {
  if line.size < 3 { return false }
  rest = total(line.sorted_by(it => it.losses.surprise())[1..line.size - 1])
  rest.ratio() <= most_good_ratio and rest.surprise() < -line_surprise
}

fn clearest_line(cells: [Comparison]) -> Finding? {
  var clearest: Finding? = none, to_beat = line_surprise
  for line, along in lines_through(cells) {
    if strength(along) is some(surprise) and surprise > to_beat {
      clearest = Finding.of(line, along)
      to_beat = surprise
    }
  }

  clearest
}

// A line is judged without its worst cell, since one cell alone points in no direction. Two thirds
// of its cells also have to be above the usual.
fn strength(line: [Comparison]) -> F64? {
  if line.size < 2 or 3 * count_above_usual(line) < 2 * line.size { return none }
  rest = total(line.sorted_by(it => -it.losses.surprise())[1..])
  if rest.ratio() >= least_ratio { rest.surprise() } else { none }
}

fn count_above_usual(cells: [Comparison]) -> Int { cells.count(it => it.losses.ratio() > 1.0) }

fn odd_cells(cells: [Comparison]) -> List<Finding> {
  to_beat = cell_surprise * scatter(cells)
  cells
    .filter(it => it.losses.surprise() > to_beat and it.losses.ratio() >= least_ratio)
    .sorted_by(it => -it.losses.surprise())
    .map(it => Finding.of(:cell(it.step.place), [it]))
}

// How many times more the cells scatter than was allowed for. Without this, a business whose losses
// always swing widely would have odd cells everywhere.
fn scatter(cells: [Comparison]) -> F64 {
  if cells.size < least_cells_for_scatter { return 1.0 }
  median = cells.map(it => it.losses.surprise().abs()).sorted()[cells.size / 2]

  // Half of a normal distribution lies within 0.6745 standard deviations of its middle.
  max(1.0, median / 0.6745)
}

fn Finding.of(found: Scope, cells: [Comparison]) -> Finding {
  Finding {
    scope: found,
    losses: total(cells),
    cells: cells.size,
    cells_above_usual: count_above_usual(cells),
  }
}

// A finding keeps its first figures if too few peers are left to give it better ones. A line is
// measured as it was judged, without the good lines that cross it.
fn Finding.measured_again(self, compared: [Comparison], good: [Scope]) -> Finding {
  cells = compared.filter(
    it => @scope.covers(it.step.place)
      and (@scope is :cell(_) or not is_covered(good, it.step.place))
  )
  if cells.is_empty() { self } else { Finding.of(@scope, cells) }
}
