// Looks inside arrays and masks, at which results are deferred and how many planes they keep alive.
// The tests of what the calls return are in test/.

import ./test/helpers/results { all_results }
import ./test/helpers/samples { Sample, expect_values, packed }

test "a result is deferred only if that keeps no more planes than storing it would" {
  a = packed(Sample { place: :from_zero, bits: 32 }.values(70))
  b = packed(Sample { place: :from_zero, bits: 32, seed: 1 }.values(70))
  expect a.times(b).bits.demands().1 > 0 and a.times(b).stored().bits.demands() == (64, 0)
  expect a.plus(b).bits.demands() == (33, 0) and a.less_than(b).bits.demands() == (1, 0)
}

// Checks every result, both as it is and once its range is narrowed in either way.
fn expect_no_spare_planes(a: Planes, b: Planes) {
  for answer in all_results(a, b, partial => partial.values) {
    tight = answer.tightened()
    for array in [answer, tight, answer.with_range(tight.range)] {
      expect array.bits.planes.size <= array.plane_count()
    }
  }
}

test "no result keeps spare planes alive" (first: Sample, second: Sample) {
  expect_no_spare_planes(packed(first.values(70)), packed(second.values(70)))
}

test "no result keeps spare planes alive when its operands are narrow or deferred" {
  a = packed(Sample { place: :around_zero, bits: each(0..=3) }.values(70))
  b = packed(Sample { place: :from_zero, bits: each(0..=3), seed: 1 }.values(70))
  expect_no_spare_planes(a, b)
  for operand in all_results(a, b, partial => partial.values) {
    for other in [operand, b, Planes.filled(70, 0)] { expect_no_spare_planes(operand, other) }
  }
}

test "a mask may keep two planes, but an array that's made from it keeps one" {
  (a, b) = (packed([0, 0, 1, 1]), packed([0, 1, 0, 1]))
  mask = a.less_than(b)
  expect mask.bits.planes.size == 2 and mask.inverted().bits.planes.size == 2
  expect mask.to_planes().bits.planes.size == 1 and a.times(b).bits.planes.size == 1
  expect_values(mask.to_planes(), [0, 1, 0, 0])
}

test "a deferred circuit doesn't grow without end" {
  var array = packed([-7, 0, 9])
  for _ in 0..300 {
    array = Planes.filled(3, 1).minus(array)
    expect array.bits.demands().1 <= 20 * array.plane_count()
  }

  expect_values(array, [-7, 0, 9])
}
