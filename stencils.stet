// Adds up each cell's neighbors, with a weight for each. All the work is done modulo 2^width, where
// width is the result's count of planes, so nothing along the way can be too wide.

part of bitplanes

pub data Term { offset: Offset, weight: Int }

pub fn Term.new(offset: Offset, weight: Int) -> Term { Term { offset, weight } }

// Terms are added a group at a time. A group's neighbors may take this many times the result's
// memory, and larger groups store fewer running totals.
const group_room = 3

// Gives each cell the sum of each term's weight times the neighbor at its offset. The range is the
// sum of each weight times that neighbor's range.
pub fn Planes.stencil(self, grid: Grid, terms: [Term], wall: Int = 0) -> Planes fails Error {
  grid.check(@size())
  if terms.is_empty() { fail :no_addends }

  range = stencil_range(@range, grid, terms, wall)
  width = range.plane_count()
  cells = Cells(self, grid, terms, wall, width)
  group_size = max(group_room * width / max(cells.bits.wires.size, 1), 1)

  var total = Draft.new(@size()).finished(numbers.constant(0, width))
  for group in terms.chunks(group_size) { total = cells.add_terms(total, group) }

  Planes.of(range, total)
}

fn stencil_range(range: Range, grid: Grid, terms: [Term], wall: Int) -> Range fails Error {
  ends = terms.map(term => {
    (low, high) = grid.neighbor_ends(range, term.offset, wall)
    (min(term.weight * low, term.weight * high), max(term.weight * low, term.weight * high))
  })

  low = wide_sum(ends.map(end => end.0)) else fail :too_wide
  high = wide_sum(ends.map(end => end.1)) else fail :too_wide
  Range(low, high)
}

// A running total could overflow before later amounts cancel it, so their two halves are added up
// apart. It's none only if the whole sum is far beyond 64 bits.
fn wide_sum(amounts: [i128]) -> i128? {
  var high: i128 = 0, low: i128 = 0
  for amount in amounts {
    high += amount / (1 << 64)
    low += amount % (1 << 64)
  }

  (try high.checked_mul(1 << 64)).checked_add(low)
}

// An array's values and its wall, as their distances above a base. So a signed neighbor takes no
// more adders than an unsigned one.
type Cells { grid: Grid, base: i128, bits: Bundle, wall: i128 }

fn Cells.new(array: Planes, grid: Grid, terms: [Term], wall: Int, width: PlaneCount) -> Cells {
  var low = array.range.low, high = array.range.high
  if terms.any(term => grid.walls_any(term.offset)) {
    (low, high) = (min(low, wall), max(high, wall))
  }

  count = min(numbers.bit_width(high - low), width)
  bits = array.through((edit circuit, number) => numbers.above(edit circuit, number, low, count))
  Cells { grid, base: low, bits: bits.stored(), wall: wall - low }
}

fn Cells.add_terms(self, total: Bundle, terms: [Term]) -> Bundle {
  var draft = Draft.new(total.size), sum = Sum.new(total.wires.size)
  so_far = draft.include(total)
  sum.add_multiple(edit draft.circuit, so_far, 1)
  for term in terms {
    if term.weight == 0 { continue }

    neighbor = draft.include(@grid.moved(@bits, term.offset, @wall))
    sum.add_multiple(edit draft.circuit, neighbor, term.weight)
    sum.add_constant(term.weight * @base)
  }

  wires = sum.resolved(edit draft.circuit)
  draft.finished(wires).stored()
}
