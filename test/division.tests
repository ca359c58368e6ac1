import bitplanes { Planes, Range }

import ./helpers/samples {
  Sample, edge_sizes, expect_array, expect_partial, fit_one_type, packed, pairwise,
}

fn check_division(xs: [i128], ys: [i128]) {
  a = packed(xs)
  b = packed(ys)
  expect_partial(
    a.remainder(b),
    pairwise(xs, ys, (x, y) => if y != 0 { some(x % y) } else { none }),
  )

  // The extreme quotients come from the ends of the ranges, and from the divisors nearest zero.
  divisors = [b.range.low, -1, 1, b.range.high].filter(y => y != 0 and b.range.has(y))
  extremes = divisors.map(y => a.range.low / y) + divisors.map(y => a.range.high / y)
  if fit_one_type(extremes) {
    quotients = pairwise(xs, ys, (x, y) => if y != 0 { some(x / y) } else { none })
    expect_partial(a.divided_by(b), quotients)

    low = extremes.min() else 0
    expect a.range.divided_by(b.range) == Range(low, extremes.max() else 0)
    if Int.of(low) is some(fallback) {
      samples.expect_values(a.divided_by(b).or_else(fallback), quotients.map(q => q else low))
    }
  } else {
    expect a.divided_by(b) fails :too_wide
  }
}

test "every pair of values in every small range" { samples.each_small_pair(5, check_division) }

test "every pair of widths" { samples.each_width_pair(check_division) }

test "any two ranges" (a: Sample, b: Sample) {
  check_division(a.values(100), b.values(100).reversed())
}

test "every 11-bit number by every 5-bit one" {
  check_division(
    List.filled_by(1 << 16, n => i128(n / 32)),
    List.filled_by(1 << 16, n => i128(n % 32)),
  )
}

test "any size" {
  size = each(edge_sizes)
  xs = Sample { place: :around_zero, bits: 11 }.values(size)
  check_division(xs, Sample { place: :from_zero, bits: 3 }.values(size))
}

test "operands of different sizes are refused" {
  expect packed([1, 2]).divided_by(packed([1])) fails :sizes_differ(2, 1)
  expect packed([1, 2]).remainder(packed([1])) fails :sizes_differ(2, 1)
}

test "a zero divisor marks its own position, and none of its neighbors" {
  zero_at = each(0, 1, 63, 64, 1023, 1024, 1099)
  divisors = packed(List.filled_by(1100, at => if at == zero_at { 0 } else { 7 }))
  answer = Planes.filled(1100, 100).divided_by(divisors)
  expect answer.undefined.positions() == [zero_at]
  expect answer.or_else(0).total() == 1099 * 14
}

test "a quotient is complete only if no divisor was zero" {
  expect packed([7, -7, 7]).divided_by(packed([2, 2, -2])).complete().to_list<Int>() == [3, -3, -3]
  expect packed([7, 7, 0]).divided_by(packed([2, 0, 0])).complete() fails :undefined_at(1)
}

test "filling the marked positions widens the range to cover the fallback" {
  most = u64.max_value()
  quotient = packed([most, most]).divided_by(packed([1, 0]))
  expect quotient.or_else(-1) fails :too_wide
  expect_array(quotient.or_else(7), [most, 7], Range(7, most), 64)
  expect_array(packed([5, 6]).divided_by(packed([0, 0])).or_else(9), [9, 9], Range(0, 9), 4)
}

test "a quotient of the largest constants lists no zero divisors" {
  constant = Planes.filled(1 << 56, 5)
  expect constant.divided_by(constant).undefined.positions() == []
}

test "the most negative number can be divided by -1" {
  expect packed([-(1 << 31)]).divided_by(packed([-1])).get(0) == 1 << 31
  expect packed([-(1 << 63)]).divided_by(packed([-1])).get(0) == 1 << 63
}

test "a remainder takes no planes for values that its operands' ranges rule out" {
  expect packed([10, 11]).remainder(packed([8, 8])).complete().range == Range(2, 3)
  expect packed([-103, -100]).remainder(packed([97, 100])).complete().range == Range(-6, 0)
  expect packed([1023, 1026]).remainder(packed([2048, 4096])).complete().plane_count() == 2
  expect packed([1999]).remainder(packed([-2000])).complete().plane_count() == 0
}

test "a small remainder of large numbers isn't too wide to square" {
  large = 1 << 40
  rest = packed([large + 1, large + 2]).remainder(Planes.filled(2, large)).complete()
  expect rest.squared().to_list<u8>() == [1, 4]
}

fn check_roots(xs: [i128]) {
  roots = xs.map(x => if x >= 0 { some(i128(u64(x).isqrt())) } else { none })
  expect_partial(packed(xs).square_root(), roots)
}

test "the square root of every number of up to 16 bits" {
  check_roots(List.filled_by(1 << each(0..=16), n => i128(n)))
}

test "square roots in every small range" {
  for low in -9..=40 {
    for count in 0..=30 { check_roots(List.filled_by(count, n => i128(low + n))) }
  }
}

test "square roots in any range" (sample: Sample) { check_roots(sample.values(1100)) }

test "square roots on both sides of a perfect square, at every width" {
  roots = Sample { place: :from_zero, bits: each(1..=32) }.values(100)
  check_roots(roots.filter(root => root > 0).map(root => root * root - 1))
  check_roots(roots.map(root => root * root))
  check_roots(roots.map(root => root * (root + 2)))
}
