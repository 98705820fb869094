// Decides whether unusual losses run along a row, along a diagonal, or along neither.
//
// Each stage judges some of the cells against their peers, which are other cells of the same age.
//
//   Stage          Judges                    Against
//   good lines     every cell                the middle cell
//   bad lines      those in no line so far   each other
//   odd cells      those in no bad line      those in no line
//   the figures    every cell                those in no line that aren't odd
import ./comparing { Comparison, Losses, total }
import ./scope { Scope, is_covered }
import ./survival { Step }
import ./triangle { Place, Triangle }

// Losses have to be this many times the usual to be worth a mention.
const least_ratio = 1.25

// A good line's losses are at most this share of the middle intake's.
const most_good_ratio = 0.75

// These are in standard deviations. There are more cells than lines, so a cell has to pass more.
const line_surprise = 3.0
const cell_surprise = 4.0

const least_cells_for_scatter = 20

pub data Finding { key scope: Scope, losses: Losses, cells: Int, cells_above_usual: Int }

pub data Diagnosis { findings: List<Finding>, losses: Map<Place, Losses> }

// Exclusions play no part here, so a finding stays listed once it has been excluded.
pub fn diagnose(counts: Triangle) -> Diagnosis {
  steps_by_age = List.filled_by(counts.months, age => survival.evidence(counts, [], age))
  good = good_lines(steps_by_age)
  bad = bad_lines(steps_by_age, good)
  odd = odd_cells(steps_by_age, good, scopes_of(bad))

  // What is usual is only known once everything unusual has been found.
  compared = compare_all(steps_by_age, not_peers: good + scopes_of(bad) + scopes_of(odd))

  // A bad line was judged without the good lines that cross it, so its figures leave them out too.
  outside_good = compared.filter(it => not is_covered(good, it.step.place))
  Diagnosis {
    findings: bad.map(line => line.measured_in(outside_good))
      + odd.map(cell => cell.measured_in(compared)),
    losses: Map.of(compared, it => (it.step.place, it.losses)),
  }
}

fn scopes_of(findings: [Finding]) -> List<Scope> { findings.map(it => it.scope) }

// The steps that none of these lines covers.
fn outside(lines: [Scope], steps_by_age: [List<Step>]) -> List<List<Step>> {
  steps_by_age.map(steps => steps.filter(step => not is_covered(lines, step.place)))
}

fn compare_all(judged_by_age: [List<Step>], not_peers: [Scope]) -> List<Comparison> {
  judged_by_age.flat_map(judged => comparing.compare(judged, not_peers))
}

// Each cell is in one row and one diagonal.
fn lines_through(cells: [Comparison]) -> Map<Scope, List<Comparison>> {
  var lines = Map<Scope, List<Comparison>>()
  for cell in cells {
    place = cell.step.place
    lines.get_or_insert(:intake(place.row), []).push(cell)
    lines.get_or_insert(:month(place.row + place.age), []).push(cell)
  }

  lines
}

// These are found first, and are never reported. If they were peers, the ordinary lines would look
// bad beside them.
fn good_lines(steps_by_age: [List<Step>]) -> List<Scope> {
  cells = steps_by_age.flat_map(steps => comparing.compare_with_middle(steps))
  var good = List<Scope>()
  for line, along in lines_through(cells) {
    if is_good(along) { good.push(line) }
  }

  good
}

// One lucky cell doesn't make a line good, and one that trouble crosses doesn't spoil it.
fn is_good(line: [Comparison]) -> Bool {
  if line.size < 3 { return false }
  rest = total(line.sorted_by(it => it.losses.surprise())[1..line.size - 1])
  rest.ratio() <= most_good_ratio and rest.surprise() < -line_surprise
}

// The clearest is taken first, and its cells are dropped before the next is looked for. So a bad
// month doesn't get the intakes that it crosses blamed, nor the other way round. The good lines'
// cells are dropped from the start, or they would hide a bad line that crosses them.
fn bad_lines(steps_by_age: [List<Step>], good: [Scope]) -> List<Finding> {
  var found = List<Finding>(), judged = outside(good, steps_by_age)
  while clearest_line(compare_all(judged, not_peers: [])) is some(line) {
    judged = outside([line.scope], judged)
    found.push(line)
  }

  found
}

fn clearest_line(cells: [Comparison]) -> Finding? {
  var clearest: Finding? = none, to_beat = line_surprise
  for line, along in lines_through(cells) {
    if strength(along) is some(surprise) and surprise > to_beat {
      clearest = Finding.of(line, along)
      to_beat = surprise
    }
  }

  clearest
}

// A line is judged without its worst cell, since one cell alone points in no direction. Two thirds
// of its cells also have to be above the usual.
fn strength(line: [Comparison]) -> F64? {
  if line.size < 2 or 3 * count_above_usual(line) < 2 * line.size { return none }
  rest = total(line.sorted_by(it => -it.losses.surprise())[1..])
  if rest.ratio() >= least_ratio { rest.surprise() } else { none }
}

fn count_above_usual(cells: [Comparison]) -> Int { cells.count(it => it.losses.ratio() > 1.0) }

// A bad line explains its cells, so they are dropped. A good line doesn't explain a bad cell, so
// its cells are judged, though they are nobody's peers.
fn odd_cells(steps_by_age: [List<Step>], good: [Scope], bad: [Scope]) -> List<Finding> {
  cells = compare_all(outside(bad, steps_by_age), not_peers: good)
  to_beat = cell_surprise * scatter(cells)
  cells
    .filter(it => it.losses.surprise() > to_beat and it.losses.ratio() >= least_ratio)
    .sorted_by(it => -it.losses.surprise())
    .map(it => Finding.of(:cell(it.step.place), [it]))
}

// How many times more the cells scatter than was allowed for. Without this, a business whose losses
// always swing widely would have odd cells everywhere.
fn scatter(cells: [Comparison]) -> F64 {
  if cells.size < least_cells_for_scatter { return 1.0 }
  median = cells.map(it => it.losses.surprise().abs()).sorted()[cells.size / 2]

  // Half of a normal distribution lies within 0.6745 standard deviations of its middle.
  max(1.0, median / 0.6745)
}

fn Finding.of(found: Scope, cells: [Comparison]) -> Finding {
  Finding {
    scope: found,
    losses: total(cells),
    cells: cells.size,
    cells_above_usual: count_above_usual(cells),
  }
}

// A finding keeps its first figures if too few peers are left to give it better ones.
fn Finding.measured_in(self, compared: [Comparison]) -> Finding {
  cells = compared.filter(it => @scope.covers(it.step.place))
  if cells.is_empty() { self } else { Finding.of(@scope, cells) }
}
