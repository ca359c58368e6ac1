import ./trials { expect_bits }

test "a sum of several numbers" {
  expect_bits(
    (edit circuit, a, b) => {
      var sum = Sum.new(7)
      for number in [a, b, Number.only(-5), b, a, a] { sum.add(edit circuit, number) }
      sum.resolved(edit circuit)
    },
    (x, y) => 3 * x + 2 * y - 5,
  )
}
