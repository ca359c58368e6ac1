import random

import bitplanes { Term }

import /test/helpers/cells { Length, flat_grid, plain_neighbors }
import /test/helpers/samples { Sample, expect_values, packed, plain_quotient }

// A square plate of zeros, with 2047 where x and y are both from `first` through `last`.
fn hot_square(length: Size, first: Int, last: Int) -> Planes {
  Planes.pack(List.filled_by(length * length, at => {
    if first <= at % length <= last and first <= at / length <= last { 2047 } else { 0 }
  }))
}

test "one hot cell spreads, and the plate keeps all its heat" {
  var heat = hot_square(101, 50, 50)
  for _ in 0..100 {
    heat = next_heat(heat, 101, 101)
    expect heat.total() == 2047 and heat.tightened().range.low >= 0
  }

  expect heat.tightened().range.high <= 50
}

test "a hot square keeps its heat and its planes for 1,000 steps" {
  var heat = hot_square(256, 112, 143)
  for _ in 0..1000 { heat = next_heat(heat, 256, 256) }

  expect heat.total() == 2_096_128 and heat.plane_count() <= 11

  // In exact arithmetic, the hottest cell is 969.7.
  expect 950 <= heat.tightened().range.high <= 990
}

fn is_within_63_bits(range: Range) -> Bool { -(1 << 62) <= range.low and range.high < 1 << 62 }

test "any plate keeps its total and its range" (sample: Sample, width: Length, height: Length) {
  start = packed(sample.values(width * height))
  var heat = start
  for _ in 0..3 {
    heat = next_heat(heat, width, height) catch :too_wide {
      expect not is_within_63_bits(start.range)
      return
    }

    expect heat.total() == start.total() and heat.range == start.range
  }
}

test "a plate may hold both ends of 63 bits" {
  (low, high) = (-(1 << 62), (1 << 62) - 1)
  heat = next_heat(Planes.pack([low, high, high, low]), 2, 2)
  expect_values(heat, [low / 2, high / 2, high / 2, low / 2])
}

// For each side, how much hotter each cell's neighbor is.
fn differences(cells: [i128], width: Int, height: Int) -> List<List<i128>> {
  [Offset(1, 0), Offset(-1, 0), Offset(0, 1), Offset(0, -1)].map(side => {
    neighbors = plain_neighbors(cells, flat_grid(width, height, :nearest), side)
    List.filled_by(cells.size, at => (neighbors[at] else panic("there's no wall")) - cells[at])
  })
}

test "an eighth of each difference flows, to the nearest" {
  (width, height) = (each(1, 2, 67), each(1, 3, 70))
  cells =
    Sample { place: each(:from_zero, :around_zero), bits: each(3, 11, 32) }.values(width * height)
  sides = differences(cells, width, height)
  expected =
    List.filled_by(cells.size, at => cells[at] + sides.sum(side => plain_quotient(side[at], 8)))
  expect_values(next_heat(packed(cells), width, height), expected)
}

type Warmth = Int where 0 <= it <= 7

test "heat spreads until no side has a difference above 4" (
  bits: Warmth,
  seed: u8,
  width: Length,
  height: Length,
) {
  var cells = Sample { place: :around_zero, bits, seed }.values(width * height)
  loop {
    next = next_heat(packed(cells), width, height).to_list<Int>().map(cell => i128(cell))
    is_level = differences(cells, width, height).all(side => side.all(gap => gap <= 4))
    expect (next == cells) == is_level
    if is_level { break }
    cells = next
  }
}

test "one hot cell stops spreading after 52 steps" {
  var heat = hot_square(101, 50, 50)
  for step in 1..=53 {
    next = next_heat(heat, 101, 101)
    expect (next.to_list<Int>() == heat.to_list<Int>()) == (step == 53)
    heat = next
  }

  expect heat.tightened().range == Range(0, 31)
}

// The other tests are of the README's step that rounds each cell, and leaks. Its weights add up
// to 8.
fn heat_terms() -> List<Term> {
  sides = [Offset(1, 0), Offset(-1, 0), Offset(0, 1), Offset(0, -1)]
  [Term(Offset(0, 0), 4)] + sides.map(offset => Term(offset, 1))
}

test "a stencil is divided by the sum of its weights" {
  sums = packed([10, 20, 30, 40, 50, 60]).stencil(flat_grid(3, 2, :nearest), heat_terms())
  expect_values(sums, [120, 190, 260, 300, 370, 440])

  heat = sums.divided_to_nearest(8)
  expect_values(heat, [15, 24, 32, 38, 46, 55])
  expect heat.range == Range(10, 60) and heat.total() == 210
}

test "an insulated plate keeps its range, and nearly all its heat, for 100 steps" {
  var rng = random.new(1)
  start = Planes.pack(List.filled_by(200 * 125, _ => rng.below(2048)))
  var heat = start
  for _ in 0..100 {
    heat = heat.stencil(flat_grid(200, 125, :nearest), heat_terms()).divided_to_nearest(8)
  }

  // This allows 0.01%, where rounding toward zero loses about 4%.
  expect (heat.total() - start.total()).abs() * 10_000 < start.total()
  expect heat.range == start.range
}

test "rounding each cell by itself loses heat that's spread thinly" {
  var heat = hot_square(101, 50, 50)
  for _ in 0..100 {
    heat = heat.stencil(flat_grid(101, 101, :nearest), heat_terms()).divided_to_nearest(8)
  }

  expect heat.total() == 1262
}
