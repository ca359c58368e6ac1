// Why a stencil's sum is in its range, and can be worked out modulo 2^width.

part of bitplanes

// Whether a distance above a base is as good as a value, to a sum of this width.
spec fn stands_for(distance: Int, base: Int, value: Int, width: Int) -> Bool {
  opaque

  low_bits(distance + base, width) == low_bits(value, width)
}

spec fn Cells.has_room_for(self, term: Term) -> Bool {
  @is_walled or not @grid.has_walled_cell(term.offset)
}

spec fn Cells.term_at(self, position: Int, term: Term) -> Int {
  @array.term_at(position, @grid, term, @wall)
}

spec fn Cells.sum_at(self, position: Int, terms: [Term]) -> Int {
  @array.stencil_at(position, @grid, terms, @wall)
}

spec fn Cells.is_sum(self, total: Bundle, terms: [Term]) -> Bool {
  total.size == @bits.size and total.wires.size == @width and every position in 0..total.size {
    total.number(position) == low_bits(@sum_at(position, terms), @width)
  }
}

proof fn distance_stands_for(value: Int, base: Int, count: Int, width: Int) {
  require count == width or 0 <= value - base < pow2(count)
  claim stands_for(low_bits(value - base, count), base, value, width)
}

proof fn adds_term(cells: Cells, term: Term, position: Int, sum: Int) {
  distance =
    cells.bits.number_from(cells.grid.neighbor(position, term.offset), cells.wall - cells.base)
  total = low_bits(sum + cells.term_at(position, term), cells.width)

  require 0 <= position < cells.bits.size, cells.has_room_for(term), 0 <= sum < pow2(cells.width)

  claim total == low_bits(
    low_bits(sum + term.weight * distance, cells.width) + term.weight * cells.base,
    cells.width,
  )
  claim if term.weight == 0 { total == sum }

  value = cells.array.neighbor_at(position, cells.grid, term.offset, cells.wall)
  scales(sum, term.weight, distance, cells.base, value, cells.width)
}

// A group has the terms from `start` on.
proof fn adds_group(cells: Cells, terms: [Term], group: [TermOnCells], start: Int, position: Int) {
  require 0 <= start, start + group.size <= terms.size
  require every at, addend in group {
    addend.amount_at(position) == cells.term_at(position, terms[start + at])
  }

  decreases group.size
  claim cells.sum_at(position, terms[..start + group.size])
    == cells.sum_at(position, terms[..start]) + amounts_at(group, position)

  if group.size > 0 {
    adds_group(cells, terms, group[..group.size - 1], start, position)
  }
}

proof fn scales(sum: Int, weight: Int, distance: Int, base: Int, value: Int, width: Int) {
  require stands_for(distance, base, value, width)
  claim low_bits(low_bits(sum + weight * distance, width) + weight * base, width)
    == low_bits(sum + weight * value, width)

  binary.same_low_bits(weight, distance + base, weight, value, width)
  binary.add_to_both(weight * (distance + base), weight * value, sum, width)
  binary.add_after_cut(sum + weight * distance, weight * base, width)
}

proof fn term_is_in_range(array: Planes, position: Int, grid: Grid, term: Term, wall: Int) {
  ends = term.range(array.range, grid, wall)

  require grid.fits(array.size()), 0 <= position < array.size()

  claim ends.0 <= array.term_at(position, grid, term, wall) <= ends.1

  grids.neighbors_are_inside(grid, term.offset)
}

proof fn stencil_is_in_range(array: Planes, position: Int, grid: Grid, terms: [Term], wall: Int) {
  ends = array.stencil_range(grid, terms, wall)

  require grid.fits(array.size()), 0 <= position < array.size()
  decreases terms.size

  claim ends.0 <= array.stencil_at(position, grid, terms, wall) <= ends.1

  if terms.last() is some(last) {
    stencil_is_in_range(array, position, grid, terms[..terms.size - 1], wall)
    term_is_in_range(array, position, grid, last, wall)
  }
}
