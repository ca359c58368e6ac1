import ./trials { expect_bits }

test "quotients" {
  expect_bits(
    (edit circuit, a, b) => divide(edit circuit, a, b, :quotient, 6),
    (x, y) => if y != 0 { x / y } else { none },
  )
}

test "remainders" {
  expect_bits(
    (edit circuit, a, b) => divide(edit circuit, a, b, :remainder, 6),
    (x, y) => if y != 0 { x % y } else { none },
  )
}

test "quotients that are rounded to the nearest" {
  divisor = each(-8, -3, -2, -1, 1, 2, 4, 6, 7, 16, 19)
  expect_bits(
    (edit circuit, a, _) => divide_to_nearest(edit circuit, a, divisor, 6),
    (x, _) => i128(try Int(x).mul_div(divisor.sign(), divisor.abs(), :half_even)),
  )
}

test "square roots" {
  expect_bits(
    (edit circuit, a, _) => square_root(edit circuit, a, 3),
    (x, _) => if x >= 0 { u64(x).isqrt() } else { none },
  )
}
