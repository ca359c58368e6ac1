import ./trials { expect_bits }

test "products, in full and cut short" {
  width = each(0, 1, 3, 4, 9)
  expect_bits((edit circuit, a, b) => product(edit circuit, a, b, width), (x, y) => x * y)
}

test "squares, in full and cut short" {
  width = each(0, 3, 7)
  expect_bits((edit circuit, a, _) => square(edit circuit, a, width), (x, _) => x * x)
}
