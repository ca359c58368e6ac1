import bitplanes { Range }

import ./helpers/samples { ranges_within }

test "an integer of each width takes that many planes" {
  width = each(1..=32)
  expect Range.unsigned(width).plane_count() == width
  expect Range.signed(width).plane_count() == width
}

test "only a range's length decides its planes" {
  expect Range(1023, 1026).plane_count() == 2
  expect Range(1023, 1027).plane_count() == 3
  expect Range(-7, -7).plane_count() == 0
  expect Range(0, u64.max_value()).plane_count() == 64
  expect Range(Int.min_value(), Int.max_value()).plane_count() == 64
}

test "a range has some values, and they fit one type of word" {
  expect Range(1, 0) fails :empty_range
  expect Range(-1, u64.max_value()) fails :too_wide
  expect Range(0, 1 << 64) fails :too_wide
  expect Range(i128.min_value(), 0) fails :too_wide
}

test "a remainder by a power of two takes no spare plane" {
  width = each(0..=11)
  expect Range.unsigned(11).remainder(Range.only(1 << width)).plane_count() == width
}

test "a remainder's range is the smallest for one divisor, one quotient or dividends around zero" {
  for a in ranges_within(14) {
    for b in ranges_within(6) {
      var quotients = Set<Int>(), remainders = List<Int>()
      for x in Int(a.low)..=Int(a.high) {
        for y in Int(b.low)..=Int(b.high) {
          if y == 0 { continue }
          quotients.add(x / y)
          remainders.push(x % y)
        }
      }

      if b.low == b.high or quotients.size == 1 or a.has(0) {
        expect a.remainder(b) == Range(remainders.min() else 0, remainders.max() else 0)
      }
    }
  }
}

test "a range that's divided to the nearest runs from its least quotient to its greatest" {
  for range in ranges_within(14) {
    for divisor in -6..=6 {
      values = List.filled_by(Int(range.high - range.low) + 1, n => Int(range.low) + n)
      answers = values.filter_map(x => (x * divisor.sign()).mul_div(1, divisor.abs(), :half_even))
      expect range.divided_to_nearest(divisor) == Range(answers.min() else 0, answers.max() else 0)
    }
  }
}

test "a range's nearest quotients may reach the ends of a word, but not pass them" {
  (signed, unsigned) = (Range(Int.min_value(), Int.max_value()), Range(0, u64.max_value()))
  expect unsigned.divided_to_nearest(1) == unsigned and signed.divided_to_nearest(1) == signed
  expect unsigned.divided_to_nearest(2) == Range(0, 1 << 63)
  expect unsigned.divided_to_nearest(-2) == Range(Int.min_value(), 0)
  expect unsigned.divided_to_nearest(Int.min_value()) == Range(-2, 0)
  expect each(signed, unsigned).divided_to_nearest(-1) fails :too_wide
}

expect "{Range.signed(5)}" == "-16..=15"
