import bitplanes { Axis, Edge, Grid, Mask, Offset, Planes, Range }

import ./helpers/cells {
  Amount, SmallGrid, cell_count, flat_grid, offset_of, plain_ends, plain_neighbors,
}
import ./helpers/samples {
  Sample, expect_array, expect_mask, expect_values, fit_one_type, mask_of, packed,
}

test "an edge wraps, or stops at the nearest cell" {
  g = packed([1, 2, 3, 4, 5, 6])
  wrapped = g.neighbors(flat_grid(3, 2, :wrap), Offset(-1, 1))
  expect_array(wrapped, [6, 4, 5, 3, 1, 2], Range(1, 6), 3)
  nearest = g.neighbors(flat_grid(3, 2, :nearest), Offset(1, -1))
  expect_array(nearest, [2, 3, 3, 2, 3, 3], Range(1, 6), 3)
}

test "the range has the wall only if a cell takes it" {
  g = packed([1, 2, 3, 4, 5, 6])
  grid = Grid { x: Axis(3, :wrap), y: Axis(2, :wall) }
  expect_array(g.neighbors(grid, Offset(1, 1), 20), [5, 6, 4, 20, 20, 20], Range(1, 20), 5)
  expect_array(g.neighbors(grid, Offset(1, 0), 20), [2, 3, 1, 5, 6, 4], Range(1, 6), 3)
  expect_array(g.neighbors(grid, Offset(0, 2), 20), [20; 6], Range.only(20), 0)
}

test "values far from zero keep their high bits, at any offset" {
  line = packed([1023, 1024, 1025, 1026])
  walled = line.neighbors(Grid { x: Axis(4, :wall) }, Offset(-1), -1)
  expect_array(walled, [-1, 1023, 1024, 1025], Range(-1, 1026), 11)
  expect walled.total() == 3071

  wrapped = line.neighbors(Grid { x: Axis(4, :wrap) }, Offset(Int.max_value()))
  expect_array(wrapped, [1026, 1023, 1024, 1025], Range(1023, 1026), 2)
  nearest = line.neighbors(Grid { x: Axis(4, :nearest) }, Offset(Int.min_value()))
  expect_array(nearest, [1023; 4], Range(1023, 1026), 2)
}

test "each of three axes has its own rule" {
  grid = Grid { x: Axis(2, :wrap), y: Axis(3, :nearest), z: Axis(2, :wall) }
  moved = Planes.pack(List.filled_by(12, at => at)).neighbors(grid, Offset(1, 1, 1), 99)
  expect_values(moved, [9, 8, 11, 10, 11, 10, 99, 99, 99, 99, 99, 99])
  expect moved.total() == 653
}

test "an offset along an axis that's left out does nothing" {
  expect_values(packed([1, 2]).neighbors(Grid { x: Axis(2, :wall) }, Offset(0, 5, -1)), [1, 2])
}

test "nothing leaks from the end of a mask's row" {
  mask = mask_of(130, [64, 129])
  expect mask.neighbors(flat_grid(65, 2, :wrap), Offset(-1, 0)).positions() == [0, 65]
  clear = mask.neighbors(flat_grid(65, 2, :wall), Offset(-1, 0), false)
  expect clear.positions() == [] and clear.count() == 0
  set = mask.neighbors(flat_grid(65, 2, :wall), Offset(1, 0), true)
  expect set.positions() == [63, 64, 128, 129] and set.count() == 4
}

test "a grid has to have the array's size" {
  (g, empty, offset) = (packed([1, 2, 3, 4, 5, 6]), packed([]), Offset(1, 1))
  expect g.neighbors(flat_grid(4, 2, :wrap), offset) fails :grid_differs(6)
  expect g.neighbors(flat_grid(-3, -2, :wrap), offset) fails :negative_length(-3)
  expect empty.neighbors(flat_grid(1 << 32, 1 << 32, :wrap), offset) fails :grid_differs(0)
  expect empty.neighbors(flat_grid(0, -1, :wrap), offset) fails :negative_length(-1)
  expect mask_of(6, []).neighbors(flat_grid(4, 2, :wall), offset) fails :grid_differs(6)

  long = Axis(1 << 62, :wrap)
  expect empty.neighbors(Grid { x: long, y: long, z: long }, offset) fails :grid_differs(0)
}

test "an empty grid gives an empty result, however long its other axes are" {
  expect_values(packed([]).neighbors(flat_grid(0, 5, :wrap), Offset(1, 1)), [])

  long = Axis(Int.max_value(), each(Edge.all))
  grid = Grid { x: long, y: long, z: Axis(0, each(Edge.all)) }
  empty = packed([]).with_range(Range(1, 6))
  expect_array(empty.neighbors(grid, Offset(1, 1, 1), 20), [], Range(1, 6), 3)
  expect_mask(mask_of(0, []).neighbors(grid, Offset(1, 1, 1), true), [])
}

test "a wall is too wide only if some cells take it and some don't" {
  (array, grid) = (packed([0, u64.max_value()]), Grid { x: Axis(2, :wall) })
  expect array.neighbors(grid, Offset(1), -1) fails :too_wide
  expect_values(array.neighbors(grid, Offset(0), -1), [0, u64.max_value()])
  expect_values(array.neighbors(grid, Offset(2), -1), [-1, -1])
}

fn check_neighbors(sample: Sample, grid: Grid, offset: Offset, wall: Int) {
  values = sample.values(cell_count(grid))
  expected = plain_neighbors(values, grid, offset)
  ends = plain_ends(values, expected, wall)
  if fit_one_type(ends) {
    moved = packed(values).neighbors(grid, offset, wall)
    expect_values(moved, expected.map(value => value else wall))
    expect moved.total() == expected.sum(value => value else wall)
    expect [moved.range.low, moved.range.high] == ends
  } else {
    expect packed(values).neighbors(grid, offset, wall) fails :too_wide
  }
}

test "any array's neighbors" (sample: Sample, small: SmallGrid, offset: [Amount; 3], wall: Int) {
  check_neighbors(sample, small.grid(), offset_of(offset), wall)
}

test "any mask's neighbors" (seed: u8, small: SmallGrid, offset: [Amount; 3], wall: Bool) {
  values = Sample { place: :from_zero, bits: 2, seed }.values(cell_count(small.grid()))
  mask = packed(values).at_least(Planes.filled(values.size, 1))
  expected = plain_neighbors(values.map(value => value >= 1), small.grid(), offset_of(offset))
  moved = mask.neighbors(small.grid(), offset_of(offset), wall)
  expect_mask(moved, expected.map(is_set => is_set else wall))
}

test "every offset along an axis, up to and past its length" {
  (grid, sample) = (flat_grid(19, 19, each(Edge.all)), Sample { place: :near(1), bits: 9 })
  for distance in -40..=40 {
    check_neighbors(sample, grid, Offset(distance, 0), -1)
    check_neighbors(sample, grid, Offset(0, distance), -1)
  }
}

test "a row may end anywhere in a word or a tile" {
  (width, edge) = (each(1, 2, 3, 63, 64, 65, 4095, 4096, 4097), each(Edge.all))
  grid = Grid { ..flat_grid(width, 4200 / width + 1, edge), z: Axis(2, edge) }
  for offset in [Offset(1, -1, 0), Offset(-2, 0, 1), Offset(width / 2, -grid.y.length / 2, -1)] {
    check_neighbors(Sample { place: :around_zero, bits: 3 }, grid, offset, 9)
  }
}

test "the largest constants move at once, unless they're mixed with a wall" {
  (size, side) = (1 << 56, 1 << 28)
  sevens = Planes.filled(size, 7).with_range(Range.unsigned(5))
  everywhere = sevens.equal_to(sevens)
  grid = flat_grid(side, side, each(Edge.all))
  expect sevens.neighbors(grid, Offset(-1, side - 1), 7).total() == 7 * size
  expect everywhere.neighbors(grid, Offset(-1, side - 1), true).count() == size
  expect everywhere.neighbors(flat_grid(side, side, :wall), Offset(1, side), false).count() == 0
}
