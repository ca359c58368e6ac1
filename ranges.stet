// The values that an array may hold, which decide how many planes it gets.

must not panic

part proofs/remainders

import ./errors { Error }
import ./specs/binary { low_bits }

// The width of a narrow integer, in bits.
pub type Width = Int where 1 <= it <= 32

pub type PlaneCount = Int where 0 <= it <= 64

// The integers from low to high, with both ends included.
pub type Range { pub readonly low: i128, pub readonly high: i128 }
  where low <= high and fits_a_word(low, high)

pub Range is Equal

Range is Shown {
  fn text(self) -> Text { "{@low}..={@high}" }
}

// Whether an Int holds all of these values, or else a u64 does.
pub spec fn one_type_holds(low: Int, high: Int) -> Bool {
  (Int.min_value() <= low and high <= Int.max_value()) or (0 <= low and high <= u64.max_value())
}

fn fits_a_word(low: i128, high: i128) -> Bool {
  if low < 0 { low >= -(1 << 63) and high < 1 << 63 } else { high < 1 << 64 }
}

pub fn Range.new(low: i128, high: i128) -> Range fails Error {
  claim succeeds == (low <= high and one_type_holds(low, high))
  claim if succeeds { result.low == low and result.high == high }
  claim if low > high { fails :empty_range } else if fails { fails :too_wide }

  if low > high { fail :empty_range }
  if not fits_a_word(low, high) { fail :too_wide }
  Range { low, high }
}

// Every unsigned integer of this width, such as 0..=31 for 5.
pub fn Range.unsigned(width: Width) -> Range {
  claim result.low == 0 and result.high == (1 << width) - 1

  Range { low: 0, high: (1 << width) - 1 }
}

// Every two's complement integer of this width, such as -16..=15 for 5.
pub fn Range.signed(width: Width) -> Range {
  claim result.low == -(1 << (width - 1)) and result.high == (1 << (width - 1)) - 1

  half = 1 << (width - 1)
  Range { low: -half, high: half - 1 }
}

pub fn Range.only(value: Int) -> Range {
  claim result.low == value and result.high == value

  Range { low: value, high: value }
}

pub fn Range.has(self, value: i128) -> Bool { @low <= value <= @high }

// How many planes an array of this range takes. They hold each value's lowest bits, and the range
// supplies the rest, so 1023..=1026 takes two, and a range of one value takes none.
pub fn Range.plane_count(self) -> PlaneCount {
  // There are enough to tell all the values apart, and one fewer wouldn't be.
  claim @high - @low < 1 << result
  claim result == 0 or @high - @low >= 1 << (result - 1)

  u64(@high - @low).bit_width()
}

// The value that a position has, if its planes hold these bits.
internal spec fn Range.value_of(self, bits: Int) -> Int {
  opaque

  claim result >= @low

  @low + low_bits(bits - @low, @plane_count())
}

// Keeping only a value's lowest bits loses nothing.
internal proof fn value_comes_back(range: Range, value: Int) {
  require range.low <= value <= range.high
  claim range.value_of(low_bits(value, range.plane_count())) == value

  count = range.plane_count()
  unfold range.value_of(low_bits(value, count))
  pow2_is_shift(count)
  binary.fewer_bits(value, count, count)
  binary.same_low_bits(low_bits(value, count), range.low, value, range.low, count)
  binary.fits(value - range.low, count)
}

// The same, wherever a proof has a value's lowest bits.
internal proof fn decodes(range: Range, bits: Int, value: Int, count: Int) {
  about range.value_of(bits), low_bits(value, count)
  claim if range.low <= value <= range.high
      and count == range.plane_count()
      and bits == low_bits(value, count) {
    range.value_of(bits) == value
  }

  if range.low <= value <= range.high { value_comes_back(range, value) }
}

internal proof fn value_has_bits(range: Range, bits: Int) {
  require 0 <= bits < pow2(range.plane_count())
  claim low_bits(range.value_of(bits), range.plane_count()) == bits
}

// The one value in the range that has these lowest bits.
internal fn Range.decode(self, bits: u64) -> i128 {
  claim result == @value_of(bits)

  proof binary.shifts(bits - @low, @plane_count())
  @low + ((i128(bits) - @low) & ((i128(1) << @plane_count()) - 1))
}

// The greatest absolute value in the range.
internal fn Range.magnitude(self) -> u64 {
  claim result == max(-@low, @high)

  u64(max(-@low, @high))
}

pub fn Range.plus(self, other: Range) -> Range fails Error {
  claim succeeds == one_type_holds(@low + other.low, @high + other.high)
  claim if succeeds {
    result.low == @low + other.low and result.high == @high + other.high
  }

  claim if succeeds {
    every x: i128, y: i128 {
      if @has(x) and other.has(y) { result.has(x + y) }
    }
  }

  Range(@low + other.low, @high + other.high)
}

// The sums of one value from each range. Only the whole sum has to fit a word, and not its parts.
internal fn Range.sum(addends: [Range]) -> Range fails Error {
  spec least = addends.sum(addend => addend.low)
  spec greatest = addends.sum(addend => addend.high)

  claim succeeds == one_type_holds(least, greatest)
  claim if succeeds { result.low == least and result.high == greatest }
  claim if succeeds {
    every values: List<i128> {
      if values.size == addends.size and every at, addend in addends { addend.has(values[at]) } {
        result.low <= values.sum() <= result.high
      }
    }
  }

  Range(addends.sum(addend => addend.low), addends.sum(addend => addend.high))
}

pub fn Range.minus(self, other: Range) -> Range fails Error {
  claim succeeds == one_type_holds(@low - other.high, @high - other.low)
  claim if succeeds {
    result.low == @low - other.high and result.high == @high - other.low
  }

  claim if succeeds {
    every x: i128, y: i128 {
      if @has(x) and other.has(y) { result.has(x - y) }
    }
  }

  Range(@low - other.high, @high - other.low)
}

pub fn Range.times(self, other: Range) -> Range fails Error {
  spec least =
    min(min(@low * other.low, @low * other.high), min(@high * other.low, @high * other.high))
  spec greatest =
    max(max(@low * other.low, @low * other.high), max(@high * other.low, @high * other.high))

  claim succeeds == one_type_holds(least, greatest)
  claim if succeeds { result.low == least and result.high == greatest }
  claim if succeeds {
    every x: i128, y: i128 {
      if @has(x) and other.has(y) { result.low <= x * y <= result.high }
    }
  }

  a = other.scaled(@low)
  b = other.scaled(@high)
  a.union(b)
}

fn Range.scaled(self, factor: i128) -> Range fails Error {
  a = factor.checked_mul(@low) else fail :too_wide
  b = factor.checked_mul(@high) else fail :too_wide
  Range(min(a, b), max(a, b))
}

pub fn Range.squared(self) -> Range fails Error {
  spec nearest = if @low > 0 { @low } else { min(@high, 0) }
  spec farthest = if -@low > @high { @low } else { @high }

  claim succeeds == (@magnitude() < 1 << 32)
  claim if succeeds {
    every x: i128 {
      if @has(x) { result.low <= x * x <= result.high }
    }
  }

  // Each end is the square of a value, so no smaller range would do.
  claim if succeeds {
    result.low == nearest * nearest and result.high == farthest * farthest
  }

  (least, greatest) = (max(0, max(@low, -@high)), i128(@magnitude()))
  if greatest >= 1 << 32 { fail :too_wide }
  Range(least * least, greatest * greatest)
}

internal proof fn has_product(a: Range, b: Range, x: i128, y: i128) {
  require a.has(x), b.has(y)
  claim if a.times(b) returns range { range.low <= x * y <= range.high }
}

// The smallest range that has all the values of both.
pub fn Range.union(self, other: Range) -> Range fails Error {
  claim succeeds == one_type_holds(min(@low, other.low), max(@high, other.high))
  claim if succeeds {
    result.low == min(@low, other.low) and result.high == max(@high, other.high)
  }

  Range(min(@low, other.low), max(@high, other.high))
}

// The quotients by every divisor but zero, rounded toward zero.
pub fn Range.divided_by(self, divisor: Range) -> Range fails Error {
  claim if succeeds {
    every x: i128, y: i128 {
      if @has(x) and divisor.has(y) and y != 0 { result.has(x / y) }
    }
  }

  // Each end is a quotient, so no smaller range would do. With no quotients, it takes no planes.
  claim if succeeds {
    if divisor.magnitude() == 0 {
      result.low == result.high
    } else {
      any_quotient(self, divisor, q => q == result.low)
        and any_quotient(self, divisor, q => q == result.high)
    }
  }

  // It's refused only if it has a quotient that's below any Int, or else has both a negative one
  // and one that's above any Int.
  claim if fails {
    any_quotient(self, divisor, q => q < Int.min_value())
      or (any_quotient(self, divisor, q => q < 0)
        and any_quotient(self, divisor, q => q > Int.max_value()))
  }

  claim if divisor.low >= 0 or @magnitude() <= Int.max_value() { succeeds }

  // Here both 1 and -1 are divisors.
  if divisor.low < 0 < divisor.high { return Range(-i128(@magnitude()), @magnitude()) }
  if divisor.high > 0 {
    return quotients(@low, @high, max(divisor.low, 1), divisor.high)
  }

  if divisor.low < 0 {
    return quotients(-@high, -@low, max(-divisor.high, 1), -divisor.low)
  }

  Range.only(0)
}

// Whether one of a few quotients passes a test. They're the ones that may be least or greatest.
spec fn any_quotient(dividend: Range, divisor: Range, passes: fn(Int) -> Bool) -> Bool {
  any y in [divisor.low, -1, 1, divisor.high] {
    y != 0 and divisor.has(y) and (passes(dividend.low / y) or passes(dividend.high / y))
  }
}

// The quotients of low..=high by the positive divisors least..=greatest.
fn quotients(low: i128, high: i128, least: i128, greatest: i128) -> Range fails Error {
  require 0 < least <= greatest

  Range(
    low / if low < 0 { least } else { greatest },
    high / if high < 0 { greatest } else { least },
  )
}

// The quotients by one divisor, each rounded to the nearest integer, or to the even one in a tie.
// Zero gives no quotients, and so 0..=0.
pub fn Range.divided_to_nearest(self, divisor: Int) -> Range fails Error {
  // Each end is a quotient, so no smaller range would do.
  claim if divisor == 0 {
    succeeds and result == Range.only(0)
  } else {
    (a, b) = (nearest_quotient(@low, divisor), nearest_quotient(@high, divisor))
    if one_type_holds(min(a, b), max(a, b)) {
      succeeds and result.low == min(a, b) and result.high == max(a, b)
    } else {
      fails :too_wide
    }
  }

  claim if succeeds and divisor != 0 {
    every x: i128 {
      if @has(x) { result.low <= nearest_quotient(x, divisor) <= result.high }
    }
  }

  claim if divisor != -1 { succeeds }

  if divisor == 0 { return Range.only(0) }

  prove every x: i128 {
    if @has(x) {
      (first, last) = (nearest_quotient(@low, divisor), nearest_quotient(@high, divisor))
      min(first, last) <= nearest_quotient(x, divisor) <= max(first, last)
    }
  } by {
    // Rounding keeps values in their order, or reverses it, so the range's ends give the extremes.
    nearest_keeps_order(@low, x, divisor)

    // The prover finds this half by itself, but the argument needs both ends.
    nearest_keeps_order(x, @high, divisor)
  }

  (a, b) = (rounded_quotient(@low, divisor), rounded_quotient(@high, divisor))
  Range(min(a, b), max(a, b))
}

fn rounded_quotient(dividend: i128, divisor: Int) -> i128 {
  require fits_a_word(dividend, dividend), divisor != 0
  claim result == nearest_quotient(dividend, divisor)

  (amount, step) = (dividend.abs(), i128(divisor).abs())
  (whole, rest) = (amount / step, amount % step)
  rounds_up = 2 * rest > step or (2 * rest == step and whole % 2 == 1)
  magnitude = whole + Int(rounds_up)
  if (dividend < 0) != (divisor < 0) { -magnitude } else { magnitude }
}

// Whether this is within one half of the exact quotient, and is even if it's just one half away.
pub spec fn is_nearest(quotient: Int, dividend: Int, divisor: Int) -> Bool {
  twice_the_gap = 2 * (dividend - quotient * divisor).abs()
  twice_the_gap < divisor.abs() or (twice_the_gap == divisor.abs() and quotient % 2 == 0)
}

// The one integer that's nearest, or 0 if there's no quotient.
pub spec fn nearest_quotient(dividend: Int, divisor: Int) -> Int {
  opaque

  claim divisor == 0 or is_nearest(result, dividend, divisor)

  if divisor == 0 { return 0 }
  below = dividend.floor_div(divisor)
  if is_nearest(below, dividend, divisor) { below } else { below + 1 }
}

internal proof fn nearest_is_unique(quotient: Int, dividend: Int, divisor: Int) {
  require divisor != 0, is_nearest(quotient, dividend, divisor)
  claim quotient == nearest_quotient(dividend, divisor)
}

proof fn nearest_keeps_order(dividend: Int, larger: Int, divisor: Int) {
  require divisor != 0, dividend <= larger
  claim if divisor > 0 {
    nearest_quotient(dividend, divisor) <= nearest_quotient(larger, divisor)
  } else {
    nearest_quotient(dividend, divisor) >= nearest_quotient(larger, divisor)
  }
}

// The remainders by every divisor but zero, which have the sign of the dividend.
pub fn Range.remainder(self, divisor: Range) -> Range {
  claim every x: i128, y: i128 {
    if @has(x) and divisor.has(y) and y != 0 { result.has(x % y) }
  }

  // It goes no further from zero than the dividends do, and stops short of the largest divisor.
  claim min(@low, 0) <= result.low and result.high <= max(@high, 0)
  claim result.magnitude() < max(divisor.magnitude(), 1)

  // In these cases each end is a remainder, so no smaller range would do.
  claim if divisor.magnitude() > 0
      and (@has(0) or divisor.low == divisor.high or has_one_quotient(self, divisor)) {
    is_remainder(result.low, self, divisor) and is_remainder(result.high, self, divisor)
  }

  // A divisor's sign makes no difference.
  (least, greatest) = (max(1, max(divisor.low, -divisor.high)), i128(divisor.magnitude()))
  if greatest == 0 { return Range.only(0) }

  // Until the quotient changes, a remainder moves with the dividend, and shrinks as the divisor
  // grows.
  (for_low, for_high) = if @low < 0 { (least, greatest) } else { (greatest, least) }
  if not @has(0) and @low / for_low == @high / for_high {
    prove every x: i128, y: i128 {
      if @has(x) and divisor.has(y) and y != 0 { @low % for_low <= x % y <= @high % for_high }
    } by {
      remainder_lies_between(@low, x, @high, for_low, y.abs(), for_high)
      prove x % y == x % y.abs()
    }

    return Range { low: @low % for_low, high: @high % for_high }
  }

  (low, high) = (@low.clamp(1 - greatest, 0), @high.clamp(0, greatest - 1))
  proof if @has(0) {
    leaves(self, divisor, low, greatest)
    leaves(self, divisor, high, greatest)
  } else {
    has_two_quotients(self, divisor, for_low, for_high)
    if least == greatest { passes_a_multiple(self, divisor, greatest) }
  }

  Range { low, high }
}

spec fn has_one_quotient(dividend: Range, divisor: Range) -> Bool {
  dividend.divided_by(divisor) returns range and range.low == range.high
}

spec fn is_remainder(value: Int, dividend: Range, divisor: Range) -> Bool {
  any x: i128, y: i128 {
    dividend.has(x) and divisor.has(y) and y != 0 and x % y == value
  }
}

// The square roots of the values that aren't negative, rounded down.
pub fn Range.square_root(self) -> Range {
  claim every x: i128, root: u64 {
    if @has(x) and root * root <= x < (root + 1) * (root + 1) { result.has(root) }
  }

  // Each end is the root of a value, so no smaller range would do. With no roots, it's 0..=0.
  claim is_root(result.low, max(@low, 0)) and is_root(result.high, max(@high, 0))

  Range { low: u64(max(@low, 0)).isqrt(), high: u64(max(@high, 0)).isqrt() }
}

// Whether this is the value's square root, rounded down.
pub spec fn is_root(root: Int, value: Int) -> Bool {
  root >= 0 and root * root <= value < (root + 1) * (root + 1)
}

// A value's square root, rounded down, or 0 if it has none.
pub spec fn root_of(value: Int) -> Int {
  opaque

  decreases max(value, 0)
  claim is_root(result, max(value, 0))

  if value <= 0 { return 0 }
  next = root_of(value - 1) + 1
  if next * next <= value { next } else { next - 1 }
}
