import bitplanes { Range }

import /tests/cells { Length }
import /tests/samples { Sample, packed }

// A square plate of zeros, with 2047 where x and y are both from `first` through `last`.
fn hot_square(length: Size, first: Int, last: Int) -> Planes {
  Planes.pack(List.filled_by(length * length, at => {
    if first <= at % length <= last and first <= at / length <= last { 2047 } else { 0 }
  }))
}

test "one hot cell spreads, and the plate keeps all its heat" {
  var heat = hot_square(101, 50, 50)
  for _ in 0..100 {
    heat = next_heat(heat, 101, 101)
    expect heat.total() == 2047 and heat.tightened().range.low >= 0
  }

  expect heat.tightened().range.high <= 50
}

test "a hot square keeps its heat and its planes for 1,000 steps" {
  var heat = hot_square(256, 112, 143)
  for _ in 0..1000 { heat = next_heat(heat, 256, 256) }

  expect heat.total() == 2_096_128 and heat.plane_count() <= 11

  // In exact arithmetic, the hottest cell is 969.7.
  expect 950 <= heat.tightened().range.high <= 990
}

fn is_within_63_bits(range: Range) -> Bool { -(1 << 62) <= range.low and range.high < 1 << 62 }

test "any plate keeps its total and its range" (sample: Sample, width: Length, height: Length) {
  start = packed(sample.values(width * height))
  var heat = start
  for _ in 0..3 {
    heat = next_heat(heat, width, height) catch :too_wide {
      expect not is_within_63_bits(start.range)
      return
    }

    expect heat.total() == start.total() and heat.range == start.range
  }
}
