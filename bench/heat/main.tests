import /tests/cells { Length, flat_grid, plain_neighbors }
import /tests/samples { Sample, expect_values, packed, plain_quotient }

// A square plate of zeros, with 2047 where x and y are both from `first` through `last`.
fn hot_square(length: Size, first: Int, last: Int) -> Planes {
  Planes.pack(List.filled_by(length * length, at => {
    if first <= at % length <= last and first <= at / length <= last { 2047 } else { 0 }
  }))
}

test "one hot cell spreads, and the plate keeps all its heat" {
  var heat = hot_square(101, 50, 50)
  for _ in 0..100 {
    heat = next_heat(heat, 101, 101)
    expect heat.total() == 2047 and heat.tightened().range.low >= 0
  }

  expect heat.tightened().range.high <= 50
}

test "a hot square keeps its heat and its planes for 1,000 steps" {
  var heat = hot_square(256, 112, 143)
  for _ in 0..1000 { heat = next_heat(heat, 256, 256) }

  expect heat.total() == 2_096_128 and heat.plane_count() <= 11

  // In exact arithmetic, the hottest cell is 969.7.
  expect 950 <= heat.tightened().range.high <= 990
}

fn is_within_63_bits(range: Range) -> Bool { -(1 << 62) <= range.low and range.high < 1 << 62 }

test "any plate keeps its total and its range" (sample: Sample, width: Length, height: Length) {
  start = packed(sample.values(width * height))
  var heat = start
  for _ in 0..3 {
    heat = next_heat(heat, width, height) catch :too_wide {
      expect not is_within_63_bits(start.range)
      return
    }

    expect heat.total() == start.total() and heat.range == start.range
  }
}

test "a plate may hold both ends of 63 bits" {
  (low, high) = (-(1 << 62), (1 << 62) - 1)
  heat = next_heat(Planes.pack([low, high, high, low]), 2, 2)
  expect_values(heat, [low / 2, high / 2, high / 2, low / 2])
}

// For each side, how much hotter each cell's neighbor is.
fn differences(cells: [i128], width: Int, height: Int) -> List<List<i128>> {
  [Offset(1, 0), Offset(-1, 0), Offset(0, 1), Offset(0, -1)].map(side => {
    neighbors = plain_neighbors(cells, flat_grid(width, height, :nearest), side)
    List.filled_by(cells.size, at => (neighbors[at] else panic("there's no wall")) - cells[at])
  })
}

test "an eighth of each difference flows, to the nearest" {
  (width, height) = (each(1, 2, 67), each(1, 3, 70))
  cells =
    Sample { place: each(:from_zero, :around_zero), bits: each(3, 11, 32) }.values(width * height)
  sides = differences(cells, width, height)
  expected =
    List.filled_by(cells.size, at => cells[at] + sides.sum(side => plain_quotient(side[at], 8)))
  expect_values(next_heat(packed(cells), width, height), expected)
}

type Warmth = Int where 0 <= it <= 7

test "heat spreads until no side has a difference above 4" (
  bits: Warmth,
  seed: u8,
  width: Length,
  height: Length,
) {
  var cells = Sample { place: :around_zero, bits, seed }.values(width * height)
  loop {
    next = next_heat(packed(cells), width, height).to_list<Int>().map(cell => i128(cell))
    is_level = differences(cells, width, height).all(side => side.all(gap => gap <= 4))
    expect (next == cells) == is_level
    if is_level { break }
    cells = next
  }
}

test "one hot cell stops spreading after 52 steps" {
  var heat = hot_square(101, 50, 50)
  for step in 1..=53 {
    next = next_heat(heat, 101, 101)
    expect (next.to_list<Int>() == heat.to_list<Int>()) == (step == 53)
    heat = next
  }

  expect heat.tightened().range == Range(0, 31)
}
