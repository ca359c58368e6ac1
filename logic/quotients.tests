import ./trials { expect_bits }

test "quotients" {
  expect_bits(
    (edit circuit, a, b) => divide(edit circuit, a, b, :quotient, 6),
    (x, y) => if y != 0 { x / y } else { none },
  )
}

test "remainders" {
  expect_bits(
    (edit circuit, a, b) => divide(edit circuit, a, b, :remainder, 6),
    (x, y) => if y != 0 { x % y } else { none },
  )
}

test "square roots" {
  expect_bits(
    (edit circuit, a, _) => square_root(edit circuit, a, 3),
    (x, _) => if x >= 0 { u64(x).isqrt() } else { none },
  )
}
