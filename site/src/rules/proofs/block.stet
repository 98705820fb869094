// What holds partway through pasting a block.
part of block

// Whether all is pasted up to this cell, its line has fitted so far, and the count on its left is
// the one that the claims expect there.
spec fn Block.has_reached(self, was: Triangle, now: Triangle, down: Int, across: Int) -> Bool {
  require across >= 0

  @is_pasted(was, now, end: (down, across))
    and (every left in 0..across { @fits(was, down, left) })
    and typed_at(now, @landing(down, across - 1)) == @left_of(was, down, across)
}

// The lines above haven't touched the cell to the left of this one.
proof fn line_starts_afresh(block: Block, was: Triangle, now: Triangle, down: Size) {
  require block.is_pasted(was, now, end: (down, 0)) and now.has_shape_of(was)

  claim block.has_reached(was, now, down, 0)

  (row, age) = block.landing(down, -1)
  if is_inside(now, (row, age)) { is_untouched(Place { row, age }, block, was, now, down) }
}

proof fn is_untouched(place: Place, block: Block, was: Triangle, now: Triangle, down: Size) {
  require block.is_pasted(was, now, end: (down, 0)) and place.row == block.corner.row + down

  claim now.count(place) == was.count(place)
}
