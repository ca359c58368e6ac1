import bitplanes { Axis, Edge, Grid, Offset, Planes, Range, Term }

import ./helpers/cells {
  Amount, SmallGrid, cell_count, flat_grid, offset_of, plain_ends, plain_neighbors,
}
import ./helpers/samples { Sample, expect_array, expect_values, fit_one_type, packed }

fn in_place(weight: Int) -> Term { Term(Offset(0), weight) }

test "heat flows between the four nearest cells" {
  sides = [Offset(1, 0), Offset(-1, 0), Offset(0, 1), Offset(0, -1)]
  terms = sides.map(offset => Term(offset, 1)) + [in_place(-4)]
  g = packed([1, 2, 3, 4, 5, 6])

  insulated = g.stencil(flat_grid(3, 2, :nearest), terms)
  expect_values(insulated, [4, 3, 2, -2, -3, -4])
  expect insulated.range == Range(-20, 20) and insulated.total() == 0

  heated = g.stencil(flat_grid(3, 2, :wall), terms, 10)
  expect_values(heated, [22, 11, 16, 10, 2, 4])
  expect heated.range == Range(-20, 36)
}

test "a stencil needs the right grid, a term, and a range that fits" {
  (g, grid) = (packed([1, 2, 3, 4, 5, 6]), flat_grid(3, 2, :wrap))
  expect g.stencil(flat_grid(4, 2, :wrap), [in_place(1)]) fails :grid_differs(6)
  expect g.stencil(flat_grid(-3, -2, :wrap), [in_place(1)]) fails :negative_length(-3)
  expect g.stencil(grid, []) fails :no_terms
  expect g.stencil(grid, [in_place(1 << 62)]) fails :too_wide
  expect_values(g.stencil(grid, [in_place(1 << 61)]), List.filled_by(6, at => i128(at + 1) << 61))
}

test "a neighbor's range may be too wide, if the stencil's isn't" {
  (array, grid) = (packed([0, 1 << 63]), Grid { x: Axis(2, :wall) })
  expect array.neighbors(grid, Offset(1), -1) fails :too_wide
  expect_values(array.stencil(grid, [Term(Offset(1), -1)], -1), [-(1 << 63), 1])
  expect_values(array.stencil(grid, [Term(Offset(1), 0), in_place(1)], -1), [0, 1 << 63])

  raised = array.stencil(grid, [Term(Offset(1), 1), Term(Offset(2), -1)], -1)
  expect_values(raised, [(1 << 63) + 1, 0])
}

test "values far from zero keep their high bits, whether the wall is far or near" {
  (line, row) = (packed([1023, 1024, 1025, 1026]), Grid { x: Axis(4, :wall) })
  far = line.stencil(row, [Term(Offset(4), 2), in_place(-1)], -5)
  expect_array(far, [-1033, -1034, -1035, -1036], Range(-1036, -1033), 2)
  near = line.stencil(row, [Term(Offset(1), 1), in_place(-1)], 1030)
  expect_array(near, [1, 1, 1, 4], Range(-3, 7), 4)
}

test "no cell of an empty grid takes the wall, so it's no part of the range" {
  empty = packed([]).with_range(Range(1, 6))
  terms = [Term(Offset(1, 1), 3), Term(Offset(0, 9), -1)]
  expect_array(empty.stencil(flat_grid(0, 5, :wall), terms, 20), [], Range(-3, 17), 5)
}

test "terms may cancel after their sum has passed 128 bits" {
  (array, grid) = (packed([u64.max_value(); 2]), Grid { x: Axis(2, :wrap) })
  (ups, downs) =
    (List.filled(8, in_place(Int.max_value())), List.filled(8, in_place(Int.min_value())))
  expect_values(array.stencil(grid, ups + downs + [in_place(9)]), [u64.max_value(); 2])
  expect array.stencil(grid, each(ups, downs, ups + downs)) fails :too_wide

  // These add up to 2^129, which mustn't pass for zero.
  expect Planes.filled(2, Int.min_value()).stencil(grid, downs) fails :too_wide
}

test "a weight may be either end of an Int" {
  weight = each(Int.min_value(), Int.max_value())
  moved = packed([0, 1]).stencil(Grid { x: Axis(2, :wrap) }, [Term(Offset(1), weight)])
  expect_values(moved, [weight, 0])
}

fn check_stencil(sample: Sample, grid: Grid, terms: [Term], wall: Int) {
  values = sample.values(cell_count(grid))
  var expected = List.filled(values.size, i128(0)), ends = [i128(0); 2]
  for term in terms {
    neighbors = plain_neighbors(values, grid, term.offset)
    for position, value in neighbors { expected[position] += term.weight * (value else wall) }

    scaled = plain_ends(values, neighbors, wall).map(end => term.weight * end).sorted()
    ends = [ends[0] + scaled[0], ends[1] + scaled[1]]
  }

  if fit_one_type(ends) {
    sums = packed(values).stencil(grid, terms, wall)
    expect_values(sums, expected)
    expect [sums.range.low, sums.range.high] == ends and sums.total() == expected.sum()
  } else {
    expect packed(values).stencil(grid, terms, wall) fails :too_wide
  }
}

// The plain sums are i128s, so the tests above cover wider weights.
type AnyTerm { offset: [Amount; 3], weight: i32 }

test "any stencil" (
  sample: Sample,
  small: SmallGrid,
  first: AnyTerm,
  rest: List<AnyTerm>,
  wall: Amount,
) {
  terms = (rest + [first]).map(term => Term(offset_of(term.offset), term.weight))
  check_stencil(sample, small.grid(), terms, wall.value())
}

test "a difference of neighbors, wherever the range lies" (sample: Sample, small: SmallGrid) {
  wall = Int.wrap(sample.values(1)[0])
  check_stencil(sample, small.grid(), [Term(Offset(1), 3), Term(Offset(0, -1), -3)], wall)
}

test "a deferred array has the same neighbors and stencils as a stored one" {
  deferred = packed(Sample { place: :around_zero, bits: 5 }.values(70)).squared()
  (stored, grid) = (deferred.stored(), flat_grid(10, 7, each(Edge.all)))
  (offset, terms) = (Offset(1, -2), [Term(Offset(1, -2), 3), in_place(-1)])
  expect deferred.neighbors(grid, offset, -1).equal_to(stored.neighbors(grid, offset, -1)).count()
    == 70
  expect deferred.stencil(grid, terms, -1).equal_to(stored.stencil(grid, terms, -1)).count() == 70
}

test "5 by 5 by 5 terms, over more than a tile" {
  edge = each(Edge.all)
  grid = Grid { x: Axis(3, edge), y: Axis(67, edge), z: Axis(21, edge) }
  terms = List.filled_by(125, n => Term(Offset(n % 5 - 2, n / 5 % 5 - 2, n / 25 - 2), n % 23 - 11))
  check_stencil(Sample { place: :around_zero, bits: 5 }, grid, terms, 40)
}

test "a stencil on the largest constant returns at once" {
  sevens = Planes.filled(1 << 56, 7).with_range(each(Range.only(7), Range.signed(5)))
  terms = [Term(Offset(1, 1), 5), Term(Offset(-9, 0), -3)]
  expect sevens.stencil(flat_grid(1 << 28, 1 << 28, each(Edge.all)), terms, 7).total() == 14 << 56
}
