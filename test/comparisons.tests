import ./helpers/samples {
  Sample, edge_sizes, expect_mask, expect_values, fit_one_type, packed, pairwise,
}

fn check_comparisons(xs: [i128], ys: [i128]) {
  a = packed(xs)
  b = packed(ys)
  expect_mask(a.less_than(b), pairwise(xs, ys, (x, y) => x < y))
  expect_mask(a.at_most(b), pairwise(xs, ys, (x, y) => x <= y))
  expect_mask(a.equal_to(b), pairwise(xs, ys, (x, y) => x == y))
  expect_mask(a.at_least(b), pairwise(xs, ys, (x, y) => x >= y))
  expect_mask(a.greater_than(b), pairwise(xs, ys, (x, y) => x > y))

  if fit_one_type(xs + ys) {
    expect_values(a.less_than(b).select(a, b), pairwise(xs, ys, (x, y) => min(x, y)))
    expect_values(a.less_than(b).select(b, a), pairwise(xs, ys, (x, y) => max(x, y)))
  } else {
    expect a.less_than(b).select(a, b) fails :too_wide
  }
}

test "every pair of values in every small range" { samples.each_small_pair(5, check_comparisons) }

test "every pair of widths" { samples.each_width_pair(check_comparisons) }

test "any two ranges" (a: Sample, b: Sample) {
  check_comparisons(a.values(100), b.values(100).reversed())
}

test "two values that have the same 64 bits aren't equal" {
  check_comparisons([-1, Int.min_value(), 5], [u64.max_value(), 1 << 63, 5])
}

test "masks of any size combine, and the padding is never counted" {
  size = each(edge_sizes)
  xs = Sample { place: :around_zero, bits: 3 }.values(size)
  ys = Sample { place: :near(-1), bits: 2 }.values(size)
  check_comparisons(xs, ys)

  less = packed(xs).less_than(packed(ys))
  large = packed(xs).squared().at_least(packed(ys))
  expect_mask(less.inverted(), pairwise(xs, ys, (x, y) => x >= y))
  expect_mask(less.intersection(large), pairwise(xs, ys, (x, y) => x < y and x * x >= y))
  expect_mask(less.union(large.inverted()), pairwise(xs, ys, (x, y) => x < y or x * x < y))
  expect_mask(large.inverted().union(less), pairwise(xs, ys, (x, y) => x < y or x * x < y))
  expect_values(less.to_planes(), pairwise(xs, ys, (x, y) => i128(Int(x < y))))
}

test "operands of different sizes are refused" {
  one = packed([1])
  two = packed([1, 2])
  expect one.greater_than(two) fails :sizes_differ(1, 2)
  expect one.equal_to(one).union(two.equal_to(two)) fails :sizes_differ(1, 2)
  expect one.equal_to(one).intersection(two.equal_to(two)) fails :sizes_differ(1, 2)
  expect one.equal_to(one).select(two, two) fails :sizes_differ(1, 2)
  expect one.equal_to(one).select(one, two) fails :sizes_differ(1, 2)
}
