// Pastes bare counts and cancellations over part of the grid, as a spreadsheet does.
import ./entering { Entry }
import ./layout { Layout }
import ./month_cell
import ./reading { Unreadable }
import ./triangle { Place, Triangle }

part proofs/block

// The first cell goes to `corner`, and the others are numbered `down` and `across` from it.
pub type Block { lines: [List<Text>], corner: Place, layout: Layout, has_cancellations: Bool }

// `zeros` is how many were read as no cancellations.
pub data Pasted { counts: Triangle, zeros: Int }

// Lines that have months in them are a whole table instead.
pub fn is_block(lines: [List<Text>]) -> Bool {
  not lines.any(line => line.any(cell => has_month(cell)))
}

// A line of CSV has no tabs, so it arrives as one cell.
fn has_month(cell: Str) -> Bool {
  // Cancellations such as -1,005.00 would pass for a date.
  if entering.after_minus(cell) is some(number) and reading.count(number) is not none {
    return false
  }

  commas = cell.replace(";", ",").replace("\"", "")
  month_cell.read(cell) is not none
    or commas.split(',').list().any(part => month_cell.read(part) is not none)
}

pub fn Block.new(lines: [List<Text>], corner: Place, layout: Layout) -> Block {
  claim result.lines == lines and result.corner == corner and result.layout == layout
  claim result.has_cancellations == any line in lines {
    any text in line { entering.read(text) returns :canceled(_) }
  }

  Block {
    lines,
    corner,
    layout,
    has_cancellations: lines.any(line => line.any(text => is_cancellations(text))),
  }
}

fn is_cancellations(text: Str) -> Bool {
  entry = entering.read(text) catch _ { return false }
  entry is :canceled(_)
}

// Cancellations follow on from what was just pasted. If any entry is refused or has no place,
// nothing is pasted.
pub fn Block.pasted_over(self, take counts: Triangle) -> Pasted {
  claim succeeds == every down, line in @lines {
    every across in 0..line.size { @fits(old counts, down, across) }
  }

  claim if succeeds { @is_pasted(old counts, result.counts, end: (@lines.size, 0)) }
  claim if succeeds { result.counts.differs_only_in_counts(old counts) }

  var pasted = Pasted { counts, zeros: 0 }
  for down, line in @lines {
    // The lines above are pasted, and nothing else has changed.
    invariant @is_pasted(old counts, pasted.counts, end: (down, 0))

    proof line_starts_afresh(self, old counts, pasted.counts, down)

    for across, text in line {
      invariant @has_reached(old counts, pasted.counts, down, across)

      @paste_cell(edit pasted, text, down, across)
    }
  }

  pasted
}

fn Block.paste_cell(self, edit pasted: Pasted, text: Str, down: Size, across: Size) {
  var entry = entering.read(text)
  target = @layout.place_at(@corner.row + down, @layout.column_of(@corner) + across)
  if target is some(place) and pasted.counts.has(place) {
    // A billing report writes 0 where nobody canceled.
    if @has_cancellations and place.age > 0 and entry is :paying(0) {
      entry = :canceled(0)
      pasted.zeros += 1
    }

    pasted.counts.set_count(place, entry.count_at(place, pasted.counts))
  } else if entry is not :blank {
    fail Unreadable { message: "Some of those counts would fall outside the triangle." }
  }
}

// The rest of the file is what the claims mean, worked out apart from the code above.

spec fn Block.has_text(self, down: Int, across: Int) -> Bool {
  0 <= down < @lines.size and 0 <= across < @lines[down].size
}

// The row and the age where a cell lands. By calendar month, each row down is a month younger.
spec fn Block.landing(self, down: Int, across: Int) -> (Int, Int) {
  (@corner.row + down, @corner.age + across - if @layout == :calendar { down } else { 0 })
}

// What a cell means, which is none if it can't be read.
spec fn Block.entry(self, down: Int, across: Int) -> Entry? {
  opaque

  if not @has_text(down, across) { return none }
  (text, (_, age)) = (@lines[down][across], @landing(down, across))
  if @has_cancellations and age > 0 and entering.read(text) returns :paying(0) {
    return Entry.canceled(0)
  }

  if entering.read(text) returns written { written } else { none }
}

// The count to the left of a cell, once the cells before it are pasted.
spec fn Block.left_of(self, was: Triangle, down: Int, across: Int) -> Int? {
  require across >= 0

  if across == 0 { return typed_at(was, @landing(down, -1)) }
  match try @entry(down, across - 1) {
    :blank => none
    :paying(count) => Int(count)
    :canceled(count) => (try @left_of(was, down, across - 1)) - count
  }
}

// Whether a cell is a blank, or else lands in the triangle and cancels no more than it can.
spec fn Block.fits(self, was: Triangle, down: Int, across: Int) -> Bool {
  require across >= 0

  (row, age) = @landing(down, across)
  @entry(down, across) is some(entry) and match entry {
    :blank => true
    :paying(_) => is_inside(was, (row, age))
    :canceled(count) => {
      is_inside(was, (row, age))
        and age > 0
        and @left_of(was, down, across) is some(left)
        and count <= left
    }
  }
}

// Whether a place under the block now has what the block says, and any other is as it was. The
// block is taken up to its cell `end`, in reading order.
spec fn Block.is_pasted(self, was: Triangle, now: Triangle, end: (Int, Int)) -> Bool {
  every place: Place {
    down = place.row - @corner.row
    across = place.age - @landing(down, 0).1
    is_under = was.has(place) and @has_text(down, across)
    if is_under and (down < end.0 or (down == end.0 and across < end.1)) {
      @entry(down, across) is some(entry) and entry.gives(now.count(place), place, now)
    } else {
      now.count(place) == was.count(place)
    }
  }
}

// These two take a row and an age, and not a Place, since a cell can land before the sign-ups.
spec fn is_inside(counts: Triangle, at: (Int, Int)) -> Bool {
  (row, age) = at
  0 <= row < counts.intakes.size and 0 <= age < counts.months - row
}

spec fn typed_at(counts: Triangle, at: (Int, Int)) -> Int? {
  (row, age) = at
  if is_inside(counts, at) and counts.intakes[row].counts[age] is some(count) {
    Int(count)
  } else {
    none
  }
}

// In a block that has cancellations, nobody is lost to a zero.
pub proof fn zero_loses_nobody(block: Block, counts: Triangle, down: Size, across: Size) {
  require block.has_cancellations and block.has_text(down, across)
  require entering.read(block.lines[down][across]) returns :paying(0)

  spec row = block.landing(down, across).0
  spec age = block.landing(down, across).1
  claim if age > 0 and block.pasted_over(counts) returns done {
    typed_at(done.counts, (row, age)) is some(left)
      and typed_at(done.counts, (row, age - 1)) == left
  }

  if age > 0 and block.pasted_over(counts) returns done {
    place = Place { row, age }
    prove Entry.canceled(0).gives(done.counts.count(place), place, done.counts)
  }
}
