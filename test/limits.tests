// Tries every operation on the smallest arrays and on the largest.

import bitplanes { Partial, Planes, Range }

import ./helpers/results { all_results }
import ./helpers/samples { Sample, expect_values, packed }

// Both calls return the Partial's own array here. If a constant has no answer, that array is zero.
fn own_values(answer: Partial) -> Planes {
  answer.complete() catch :undefined_at(_) { answer.or_else(0) }
}

test "every operation works on empty arrays of any ranges" (first: Sample, second: Sample) {
  a = packed([]).with_range(packed(first.values(70)).range)
  b = packed([]).with_range(packed(second.values(70)).range)
  for array in all_results(a, b, own_values) {
    expect_values(array, [])
    expect array.total() == 0 and array.tightened().range == Range.only(0)
  }
}

// Makes every read whose answer is small. On a large array, one that visits each position times
// out.
fn expect_constant(array: Planes, value: i128) {
  size = array.size()
  expect array.get(size - 1) == value and array.total() == value * size
  expect array.tightened().range == Range(value, value)
  expect array.with_range(Range.only(1234)) fails :out_of_range(value)
  if u8.of(value) is none { expect array.to_list<u8>() fails :out_of_range(value) }

  (everywhere, nowhere) = (array.equal_to(array), array.less_than(array))
  expect everywhere.count() == size and everywhere.first() == 0 and everywhere.get(size - 1) == true
  expect nowhere.count() == 0 and nowhere.first() is none and nowhere.positions() == []

  if value < 0 {
    expect array.square_root().complete() fails :undefined_at(0)
  } else {
    expect array.square_root().complete().size() == size
  }
}

// The claims only cover calls that return, so this looks for a panic or a hang at the limits.
test "every operation returns on the largest arrays of the most extreme constants" {
  ends = [Int.min_value(), -1, 0, 1, Int.max_value()]
  (x, y) = (each(ends), each(ends))
  size = 1 << 56
  single = all_results(Planes.filled(1, x), Planes.filled(1, y), own_values)
  for at, array in all_results(Planes.filled(size, x), Planes.filled(size, y), own_values) {
    expect_constant(array, single[at].total())
  }
}
