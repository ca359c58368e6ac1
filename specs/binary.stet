// Integers in two's complement, as the claims speak of them, and what the proofs need to know of
// them. Nothing here is compiled.

// The unsigned number in a value's lowest bits.
pub spec fn low_bits(value: Int, count: Int) -> Int {
  opaque

  claim 0 <= result < pow2(count)

  value.floor_mod(pow2(count))
}

// What's left of a value without those bits.
pub spec fn high_bits(value: Int, count: Int) -> Int {
  opaque

  value.floor_div(pow2(count))
}

pub spec fn bit_at(value: Int, place: Int) -> Bool {
  opaque

  high_bits(value, place).floor_mod(2) == 1
}

pub proof fn splits(value: Int, count: Int) {
  claim value == high_bits(value, count) * pow2(count) + low_bits(value, count)
}

// A value splits in only one way.
pub proof fn splits_as(value: Int, count: Int, high: Int, low: Int) {
  require value == high * pow2(count) + low, 0 <= low < pow2(count)
  claim high_bits(value, count) == high and low_bits(value, count) == low
}

pub proof fn fits(value: Int, count: Int) {
  require 0 <= value < pow2(count)
  claim low_bits(value, count) == value
}

pub proof fn ignores_multiple(value: Int, count: Int, times: Int) {
  claim low_bits(value + times * pow2(count), count) == low_bits(value, count)
}

pub proof fn next_bit(value: Int, count: Int) {
  require count >= 0
  claim low_bits(value, count + 1)
    == low_bits(value, count) + if bit_at(value, count) { pow2(count) } else { 0 }
  claim high_bits(value, count + 1) == high_bits(value, count).floor_div(2)

  half = high_bits(value, count).floor_div(2)
  if bit_at(value, count) {
    splits_as(value, count + 1, half, low_bits(value, count) + pow2(count))
  } else {
    splits_as(value, count + 1, half, low_bits(value, count))
  }
}

pub proof fn fewer_bits(value: Int, count: Int, fewer: Int) {
  require 0 <= fewer <= count
  claim low_bits(low_bits(value, count), fewer) == low_bits(value, fewer)

  pow2_of_sum(count - fewer, fewer)
  ignores_multiple(low_bits(value, count), fewer, high_bits(value, count) * pow2(count - fewer))
}

// The low bits of a sum, a difference or a product depend only on those of its operands.
pub proof fn same_low_bits(a: Int, b: Int, x: Int, y: Int, count: Int) {
  require low_bits(a, count) == low_bits(x, count), low_bits(b, count) == low_bits(y, count)
  claim low_bits(a + b, count) == low_bits(x + y, count)
  claim low_bits(a - b, count) == low_bits(x - y, count)
  claim low_bits(a * b, count) == low_bits(x * y, count)

  i = high_bits(a, count) - high_bits(x, count)
  j = high_bits(b, count) - high_bits(y, count)

  ignores_multiple(x + y, count, i + j)
  ignores_multiple(x - y, count, i - j)
  ignores_multiple(x * y, count, i * b + j * x)
}

// What the code's shifts and masks work out.
pub proof fn shifts(value: i128, count: Int) {
  require 0 <= count <= 127
  claim 1 << count == pow2(count)
  claim value >> count == high_bits(value, count)
  claim value & ((1 << count) - 1) == low_bits(value, count)
  claim (((value >> count) & 1) != 0) == bit_at(value, count)
}

// Two values that have the same high bits have the same bit at each place among those.
pub proof fn same_high_bits(a: Int, b: Int, count: Int, place: Int) {
  require 0 <= count <= place, high_bits(a, count) == high_bits(b, count)
  decreases place - count
  claim bit_at(a, place) == bit_at(b, place)

  if count < place {
    next_bit(a, count)
    next_bit(b, count)
    same_high_bits(a, b, count + 1, place)
  }
}

// Going up by less than 2^count, the low bits either rise or pass through zero once.
pub proof fn goes_up(from: Int, to: Int, count: Int) {
  require 0 <= to - from < pow2(count)
  claim if low_bits(to, count) >= low_bits(from, count) {
    high_bits(to, count) == high_bits(from, count)
      and low_bits(to, count) - low_bits(from, count) == to - from
  } else {
    high_bits(to, count) == high_bits(from, count) + 1
      and low_bits(to, count) - low_bits(from, count) == to - from - pow2(count)
  }
}

// Two values that are less than 2^count apart can be told apart by their low bits.
pub proof fn are_near(a: Int, b: Int, count: Int) {
  gap = low_bits(a, count) - low_bits(b, count)

  require -pow2(count) < a - b < pow2(count)

  claim gap == a - b
    or (a > b and gap == a - b - pow2(count))
    or (a < b and gap == a - b + pow2(count))
}

// So operands may be cut short first.
pub proof fn cut_first(x: Int, y: Int, count: Int) {
  (a, b) = (low_bits(x, count), low_bits(y, count))

  claim low_bits(a + b, count) == low_bits(x + y, count)
  claim low_bits(a - b, count) == low_bits(x - y, count)

  same_low_bits(a, b, x, y, count)
}

pub proof fn add_after_cut(value: Int, amount: Int, count: Int) {
  claim low_bits(low_bits(value, count) + amount, count) == low_bits(value + amount, count)

  same_low_bits(low_bits(value, count), amount, value, amount, count)
}

pub proof fn ignores_high_bit(value: Int, count: Int, place: Int) {
  require 0 <= count <= place
  claim low_bits(value + pow2(place), count) == low_bits(value, count)
  claim low_bits(value - pow2(place), count) == low_bits(value, count)

  pow2_of_sum(place - count, count)
}

pub proof fn add_to_both(a: Int, b: Int, amount: Int, count: Int) {
  require low_bits(a, count) == low_bits(b, count)
  claim low_bits(a + amount, count) == low_bits(b + amount, count)

  same_low_bits(a, amount, b, amount, count)
}

pub proof fn bit_of_low_bits(value: Int, count: Int, place: Int) {
  require 0 <= place < count
  claim bit_at(low_bits(value, count), place) == bit_at(value, place)

  fewer_bits(value, count, place)
  next_bit(value, place)
  next_bit(low_bits(value, count), place)
}

pub proof fn bit_of_high_bits(value: Int, count: Int, place: Int) {
  high = high_bits(value, count)

  require count >= 0, place >= 0
  decreases place

  claim high_bits(high, place) == high_bits(value, count + place)
  claim bit_at(high, place) == bit_at(value, count + place)

  if place > 0 {
    bit_of_high_bits(value, count, place - 1)
    next_bit(high, place - 1)
    next_bit(value, count + place - 1)
  }
}

// One step of long multiplication, which takes in the count's bit at this place.
pub proof fn next_copy(start: Int, value: Int, count: Int, place: Int, width: Int) {
  so_far = low_bits(start + low_bits(count, place) * value, width)

  require place >= 0

  claim low_bits(start + low_bits(count, place + 1) * value, width)
    == if bit_at(count, place) { low_bits(so_far + value * pow2(place), width) } else { so_far }

  next_bit(count, place)
  add_after_cut(start + low_bits(count, place) * value, value * pow2(place), width)
}
