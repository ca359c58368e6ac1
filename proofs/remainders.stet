// Why a remainder's range has every remainder, and when both of its ends are remainders.

part of ranges

// Whether it has this positive number or its opposite.
spec fn Range.has_either_sign(self, size: Int) -> Bool {
  size > 0 and (@low <= size <= @high or @low <= -size <= @high)
}

// Whichever of those it has.
spec fn Range.with_its_sign(self, size: Int) -> Int {
  if @low <= size <= @high { size } else { -size }
}

proof fn remainder_lies_between(low: Int, x: Int, high: Int, for_low: Int, y: Int, for_high: Int) {
  require low <= x <= high
  require (0 < low and 0 < for_high <= y <= for_low) or (high < 0 and 0 < for_low <= y <= for_high)
  require low / for_low == high / for_high
  claim low % for_low <= x % y <= high % for_high

  // This quotient lies between two that are equal.
  prove x / y == low / for_low
}

proof fn leaves(dividend: Range, divisor: Range, x: i128, size: i128) {
  require dividend.has(x), divisor.has_either_sign(size)
  claim is_remainder(x % size, dividend, divisor)

  y = i128(divisor.with_its_sign(size))
  prove divisor.has(y) and x % y == x % size
}

proof fn has_two_quotients(dividend: Range, divisor: Range, for_low: i128, for_high: i128) {
  require divisor.has_either_sign(for_low), divisor.has_either_sign(for_high)
  require not dividend.has(0), dividend.low / for_low != dividend.high / for_high
  claim not has_one_quotient(dividend, divisor)

  (a, b) = (divisor.with_its_sign(for_low), divisor.with_its_sign(for_high))
  prove dividend.low / a != dividend.high / b
  has_quotient(dividend, divisor, dividend.low, i128(a))
  has_quotient(dividend, divisor, dividend.high, i128(b))
}

proof fn has_quotient(dividend: Range, divisor: Range, x: i128, y: i128) {
  require dividend.has(x), divisor.has(y), y != 0
  claim if dividend.divided_by(divisor) returns range { range.low <= x / y <= range.high }
}

// A multiple leaves nothing, and the number on its side toward zero leaves the most.
proof fn passes_a_multiple(dividend: Range, divisor: Range, size: i128) {
  sign = if dividend.low < 0 { -1 } else { 1 }

  require divisor.has_either_sign(size), not dividend.has(0)
  require dividend.low / size != dividend.high / size

  claim dividend.magnitude() >= size
  claim is_remainder(0, dividend, divisor) and is_remainder(sign * (size - 1), dividend, divisor)

  farthest = if dividend.low < 0 { dividend.low } else { dividend.high }
  multiple = farthest / size * size
  leaves(dividend, divisor, i128(multiple), size)
  leaves(dividend, divisor, i128(multiple - sign), size)
}
