import bitplanes { Planes, Range }

import ./helpers/samples { Sample, edge_sizes, expect_values, fit_one_type, packed, plain_quotient }

test "each value gets its nearest quotient, where divided_by rounds toward zero" {
  array = packed([0, 3, 5, 11, 13, 16])
  answer = array.divided_to_nearest(8)
  expect_values(answer, [0, 0, 1, 1, 2, 2])
  expect answer.range == Range(0, 2) and answer.total() == 6
  expect_values(array.divided_by(Planes.filled(6, 8)).complete(), [0, 0, 0, 1, 1, 2])
}

test "a tie goes to the even quotient" {
  expect_values(packed([4, 12, 20, 28, 36]).divided_to_nearest(8), [0, 2, 2, 4, 4])
}

test "the values and the divisor may be negative" {
  array = packed([-16, -13, -12, -11, -4, 12, 16])
  expect_values(array.divided_to_nearest(8), [-2, -2, -2, -1, 0, 2, 2])
  expect_values(array.divided_to_nearest(-8), [2, 2, 2, 1, 0, -2, -2])
}

test "the divisor may be odd or one, and the array may be empty" {
  array = packed([0, 1, 2, 3, 4, 5, 6])
  expect_values(array.divided_to_nearest(3), [0, 0, 1, 1, 1, 2, 2])
  expect_values(array.divided_to_nearest(1), [0, 1, 2, 3, 4, 5, 6])
  expect_values(packed([]).divided_to_nearest(3), [])
}

test "the divisor may be the most negative Int" {
  array = packed([0, 1 << 62, (1 << 62) + 1, 1 << 63])
  expect_values(array.divided_to_nearest(Int.min_value()), [0, 0, -1, -1])
}

test "dividing by -1 is refused if no word holds all the quotients" {
  expect_values(packed([-(1 << 63), 0]).divided_to_nearest(-1), [1 << 63, 0])
  expect packed([-(1 << 63), 1]).divided_to_nearest(-1) fails :too_wide
  expect packed([]).with_range(Range(-(1 << 63), 1)).divided_to_nearest(-1) fails :too_wide
}

test "a zero divisor is refused, unless there's no position to divide" {
  expect packed(each([0], [7, -7])).divided_to_nearest(0) fails :zero_divisor

  empty = Planes.filled(0, 9).divided_to_nearest(0)
  expect empty.size() == 0 and empty.range == Range.only(0)
}

test "the largest constant is divided without any planes" {
  answer = Planes.filled(1 << 56, 7).divided_to_nearest(2)
  expect answer.plane_count() == 0 and answer.total() == 4 << 56
}

fn check_rounding(xs: [i128], divisor: Int) {
  array = packed(xs)
  if divisor == 0 and not xs.is_empty() {
    expect array.divided_to_nearest(divisor) fails :zero_divisor
    return
  }

  expected = xs.map(x => plain_quotient(x, divisor))
  if not fit_one_type(expected) {
    expect array.divided_to_nearest(divisor) fails :too_wide
    return
  }

  // A packed array has both ends of its range, so the smallest range is that of the answers.
  answer = array.divided_to_nearest(divisor)
  expect_values(answer, expected)
  expect answer.range == Range(expected.min() else 0, expected.max() else 0)
}

test "every value in every small range, by every small divisor" {
  divisor = each(-9..=9)
  for low in -18..=18 {
    for count in 0..=18 {
      check_rounding(List.filled_by(count, n => i128(low + n)), divisor)
    }
  }
}

test "any range, by a divisor of any width" (sample: Sample, divisor: Int, shift: u8) {
  check_rounding(sample.values(100), divisor >> (shift % 64))
}

test "ranges at the ends of a word, by the smallest and the largest divisors" {
  sample = Sample { place: each(:bottom, :middle, :top), bits: each(0, 1, 5, 63, 64) }
  for divisor in [Int.min_value(), Int.min_value() + 1, -3, -2, -1, 1, 2, 3, Int.max_value()] {
    check_rounding(sample.values(70), divisor)
  }
}

// Random values are seldom near a tie if the divisor is large.
test "values on both sides of a tie, for divisors of every width" {
  power = 1 << each(1..=62)
  for divisor in [power - 1, power, power + 1, power + power / 2, -power, -power - 2] {
    ties = [-7, -5, -3, -1, 1, 3, 5, 7].map(halves => i128(divisor) * halves / 2)
    xs = ties.flat_map(tie => [tie - 1, tie, tie + 1])
    check_rounding(xs.filter(x => Int.of(x) is not none), divisor)
    check_rounding(xs.filter(x => u64.of(x) is not none), divisor)
  }
}

test "any size" {
  check_rounding(Sample { place: :around_zero, bits: 11 }.values(each(edge_sizes)), each(8, -6))
}
