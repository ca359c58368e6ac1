// Compares each operation with Stet's own arithmetic on i128s.

import bitplanes { Error, Planes }

import ./helpers/samples { Sample, edge_sizes, expect_values, fit_one_type, packed, pairwise }

type Operation = plus | minus | times

fn Operation.on_numbers(self, x: i128, y: i128) -> i128 {
  match self {
    :plus => x + y
    :minus => x - y
    // A product that's too large for an i128 has to be refused, as this stand-in would be.
    :times => x.checked_mul(y) else i128.max_value()
  }
}

fn Operation.on_planes(self, a: Planes, b: Planes) -> Planes fails Error {
  match self {
    :plus => a.plus(b)
    :minus => a.minus(b)
    :times => a.times(b)
  }
}

// Expects exact values in the smallest range that the operands' ranges allow, or a refusal if no
// type could hold that range.
fn Operation.check(self, xs: [i128], ys: [i128]) {
  a = packed(xs)
  b = packed(ys)
  corners = pairwise(
    [a.range.low, a.range.low, a.range.high, a.range.high],
    [b.range.low, b.range.high, b.range.low, b.range.high],
    (x, y) => @on_numbers(x, y),
  )

  if fit_one_type(corners) {
    answer = @on_planes(a, b)
    expect_values(answer, pairwise(xs, ys, (x, y) => @on_numbers(x, y)))
    expect answer.range.low == corners.min() and answer.range.high == corners.max()
  } else {
    expect @on_planes(a, b) fails :too_wide
  }
}

test "every pair of values in every small range" {
  operation = each(Operation.all)
  samples.each_small_pair(5, (xs, ys) => operation.check(xs, ys))
}

test "every pair of widths" {
  operation = each(Operation.all)
  samples.each_width_pair((xs, ys) => {
    expect operation.on_planes(packed(xs), packed(ys)).size() == xs.size
    operation.check(xs, ys)
  })
}

test "any two ranges" (a: Sample, b: Sample) {
  for operation in Operation.all { operation.check(a.values(100), b.values(100).reversed()) }
}

test "any size" {
  size = each(edge_sizes)
  xs = Sample { place: :near(-9), bits: 5 }.values(size)
  ys = Sample { place: :near(100), bits: 11 }.values(size)
  each(Operation.all).check(xs, ys)
}

test "operands of different sizes are refused" {
  expect each(Operation.all).on_planes(packed([1, 2]), packed([1])) fails :sizes_differ(2, 1)
}

test "squares" (sample: Sample) {
  xs = sample.values(100)
  if xs.all(x => x.abs() < 1 << 32) {
    expect_values(packed(xs).squared(), xs.map(x => x * x))
  } else {
    expect packed(xs).squared() fails :too_wide
  }
}

test "a square's range is tighter than a product's" {
  xs = packed([-16, 15])
  expect "{xs.times(xs).range} {xs.squared().range}" == "-240..=256 0..=256"
  expect "{packed([-4, -3]).squared().range}" == "9..=16"
}
