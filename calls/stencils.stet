// Adds up each cell's neighbors, with a weight for each. All the work is done modulo 2^width, where
// width is the result's count of planes, so nothing along the way can be too wide.

part of bitplanes

pub data Term { offset: Offset, weight: Int }

pub fn Term.new(offset: Offset, weight: Int) -> Term { Term { offset, weight } }

// The low and the high end of the weight times its neighbor's range.
pub spec fn Term.range(self, range: Range, grid: Grid, wall: Int) -> (Int, Int) {
  opaque

  claim result.0 <= result.1

  (low, high) = grid.neighbor_range(range, @offset, wall)
  (min(@weight * low, @weight * high), max(@weight * low, @weight * high))
}

pub spec fn Planes.stencil_range(self, grid: Grid, terms: [Term], wall: Int) -> (Int, Int) {
  (
    terms.sum(term => term.range(@range, grid, wall).0),
    terms.sum(term => term.range(@range, grid, wall).1),
  )
}

pub spec fn Planes.term_at(self, position: Int, grid: Grid, term: Term, wall: Int) -> Int {
  opaque

  term.weight * @neighbor_at(position, grid, term.offset, wall)
}

pub spec fn Planes.stencil_at(self, position: Int, grid: Grid, terms: [Term], wall: Int) -> Int {
  terms.sum(term => @term_at(position, grid, term, wall))
}

// Gives each cell the sum of each term's weight times the neighbor at its offset. The range is the
// sum of each weight times that neighbor's range.
pub fn Planes.stencil(self, grid: Grid, terms: [Term], wall: Int = 0) -> Planes fails Error {
  spec ends = @stencil_range(grid, terms, wall)

  claim succeeds
    == (grid.fits(@size()) and terms.size > 0 and ranges.one_type_holds(ends.0, ends.1))
  claim if not grid.fits(@size()) {
    fails error and grid.is_misfit(@size(), error)
  } else if terms.is_empty() {
    fails :no_terms
  } else if fails {
    fails :too_wide
  }

  claim if succeeds {
    result.size() == @size() and result.range.low == ends.0 and result.range.high == ends.1
  }

  claim if succeeds {
    every position in 0..@size() {
      result.at(position) == @stencil_at(position, grid, terms, wall)
    }
  }

  grid.check(@size())
  if terms.is_empty() { fail :no_terms }

  range = @range_for(grid, terms, wall)
  is_walled = terms.any(term => grid.walls_any(term.offset))
  bits = Cells(self, grid, wall, is_walled, range.plane_count()).sum(terms)
  prove every position in 0..@size() {
    range.low <= @stencil_at(position, grid, terms, wall) <= range.high
  } by {
    stencil_is_in_range(self, position, grid, terms, wall)
  }

  Planes.of(range, bits)
}

fn Planes.range_for(self, grid: Grid, terms: [Term], wall: Int) -> Range fails Error {
  spec ends = @stencil_range(grid, terms, wall)

  proved require grid.shortest() >= 0
  claim succeeds == ranges.one_type_holds(ends.0, ends.1)
  claim if succeeds { result.low == ends.0 and result.high == ends.1 } else { fails :too_wide }

  lows = terms.map(term => term.ends(@range, grid, wall).0)
  highs = terms.map(term => term.ends(@range, grid, wall).1)
  prove lows.sum() == ends.0 and highs.sum() == ends.1
  prove ends.0 <= ends.1
  low = wide_sum(lows) else fail :too_wide
  high = wide_sum(highs) else fail :too_wide
  Range(low, high)
}

fn Term.ends(self, range: Range, grid: Grid, wall: Int) -> (i128, i128) {
  proved require grid.shortest() >= 0
  claim result.0 == @range(range, grid, wall).0 and result.1 == @range(range, grid, wall).1

  (low, high) = grid.neighbor_ends(range, @offset, wall)
  (min(@weight * low, @weight * high), max(@weight * low, @weight * high))
}

// A running total could overflow before later amounts cancel it, so their two halves are added up
// apart. It's none only if the whole sum is far beyond 64 bits.
fn wide_sum(amounts: [i128]) -> i128? {
  claim if result is some(sum) {
    sum == amounts.sum()
  } else {
    not (-(1 << 64) <= amounts.sum() <= 1 << 64)
  }

  var high: i128 = 0, low: i128 = 0
  for done, amount in amounts {
    invariant high * (1 << 64) + low == amounts[..done].sum() and max(low, -low) <= done * (1 << 64)

    high += amount / (1 << 64)
    low += amount % (1 << 64)
  }

  (try high.checked_mul(1 << 64)).checked_add(low)
}

// An array on a grid, whose `bits` have each value's distance above a base. So a signed neighbor
// takes no more adders than an unsigned one. They have room for the wall only if `is_walled`.
type Cells {
  array: read Planes,
  grid: Grid,
  wall: Int,
  is_walled: Bool,
  width: PlaneCount,
  base: i128,
  bits: Bundle,
}
  claim @grid.fits(@bits.size) and @bits.size == @array.size()
  claim every position in 0..@bits.size {
    stands_for(@bits.number(position), @base, @array.at(position), @width)
  }
  claim if @is_walled {
    stands_for(low_bits(@wall - @base, @bits.wires.size), @base, @wall, @width)
  }

fn Cells.new(array: Planes, grid: Grid, wall: Int, is_walled: Bool, width: PlaneCount) -> Cells {
  proved require grid.fits(array.size())
  claim identical(result.array, array) and result.grid == grid and result.wall == wall
  claim result.is_walled == is_walled and result.width == width

  var low = array.range.low, high = array.range.high
  if is_walled { (low, high) = (min(low, wall), max(high, wall)) }

  count = min(numbers.bit_width(high - low), width)
  bits = array.distances_above(low, count).stored()
  proof if is_walled { distance_stands_for(wall, low, count, width) }
  prove every position in 0..bits.size {
    stands_for(bits.number(position), low, array.at(position), width)
  } by {
    distance_stands_for(array.at(position), low, count, width)
  }

  Cells { array, grid, wall, is_walled, width, base: low, bits }
}

// Terms are added a group at a time. A group's neighbors may take this many times the result's
// memory, and larger groups store fewer running totals.
const group_room = 3

fn Cells.sum(self, terms: [Term]) -> Bundle {
  proved require every term in terms { @has_room_for(term) }
  claim @is_sum(result, terms)

  group_size = max(group_room * @width / max(@bits.wires.size, 1), 1)
  var total = Bundle.constant(@bits.size, 0, @width), done: Size = 0
  while done < terms.size {
    decreases terms.size - done

    // The total has the terms so far.
    invariant done <= terms.size and @is_sum(total, terms[..done])

    end = min(done + group_size, terms.size)
    group = terms[done..end].map(term => TermOnCells { cells: self, term })
    total = with_addends(total, group).stored()
    prove every position in 0..total.size {
      total.number(position) == low_bits(@sum_at(position, terms[..end]), @width)
    } by {
      adds_group(self, terms, group, done, position)
      binary.add_after_cut(@sum_at(position, terms[..done]), amounts_at(group, position), @width)
    }

    done = end
  }

  total
}

type TermOnCells { cells: read Cells, term: Term }

TermOnCells is Addend {
  spec fn amount_at(self, position: Int) -> Int { @cells.term_at(position, @term) }

  spec fn suits(self, size: Int, width: Int) -> Bool {
    size == @cells.bits.size and width == @cells.width and @cells.has_room_for(@term)
  }

  fn add_to(self, edit draft: Draft, edit sum: Sum) { @cells.add_term(edit draft, edit sum, @term) }
}

fn Cells.add_term(self, edit draft: Draft, edit sum: Sum, term: Term) {
  proved require draft.size == @bits.size and sum.width() == @width and @has_room_for(term)
  claim draft.extends(old draft) and sum.width() == @width
  claim every position: Size, s: State {
    if position < draft.size and draft.is_at(position, s) {
      sum.value(s) == low_bits((old sum).value(s) + @term_at(position, term), @width)
    }
  } by {
    adds_term(self, term, position, (old sum).value(s))
  }

  if term.weight == 0 { return }

  neighbor = draft.include(@grid.moved(@bits, term.offset, @wall - @base))
  sum.add_multiple(edit draft.circuit, neighbor, term.weight)
  sum.add_constant(term.weight * @base)
}
