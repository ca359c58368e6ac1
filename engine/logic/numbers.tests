import ./trials { expect_bits }

test "a number's higher bits follow from its range" {
  expect_bits((edit circuit, a, _) => widened(edit circuit, a, 8), (x, _) => x)
}

test "sums and differences" {
  expect_bits((edit circuit, a, b) => sum(edit circuit, a, b, 6), (x, y) => x + y)
  expect_bits((edit circuit, a, b) => difference(edit circuit, a, b, 6), (x, y) => x - y)
}

test "comparisons" {
  expect_bits((edit circuit, a, b) => [is_less(edit circuit, a, b)], (x, y) => Int(x < y))
  expect_bits((edit circuit, a, b) => [is_equal(edit circuit, a, b)], (x, y) => Int(x == y))
}

test "absolute values" {
  expect_bits((edit circuit, a, _) => resized(split_sign(edit circuit, a).0, 8), (x, _) => x.abs())
}

test "a number that fills its planes is widened with no gates" {
  var circuit = Circuit.new()
  bits = List.filled_by(5, place => circuit.input(place))
  expect widened(edit circuit, Number { range: Range.signed(5), bits }, 7)[6] == bits[4]
  expect widened(edit circuit, Number { range: Range.unsigned(5), bits }, 7)[6] == off
  expect circuit.gates.size == 6
}

test "whether a number is outside a range" {
  range = each(Range(-8, 7), Range(0, 3), Range(-2, 5), Range(5, 5), Range(-20, -4), Range(9, 12))
  expect_bits(
    (edit circuit, a, _) => [is_outside(edit circuit, a, range)],
    (x, _) => Int(not range.has(x)),
  )
}
