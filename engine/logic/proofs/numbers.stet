part of numbers

// A number's wires have its value's lowest bits, and are enough for its range.
pub proof fn has_low_bits(s: State, number: Number) {
  claim s.spells(number.bits, number.value(s))
  claim number.range.high - number.range.low < pow2(number.bits.size)

  ranges.value_has_bits(number.range, s.number(number.bits))
  pow2_is_shift(number.bits.size)
}

// A value's higher bits are those of one end of its range, and its lower bits say which.
proof fn bit_follows(s: State, number: Number, place: Int) {
  require number.is_in_range(s), place >= 0
  claim bit_at(number.value(s), place)
    == if place < number.bits.size {
      s.is_on(number.bits[place])
    } else if s.number(number.bits) < low_bits(number.range.low, number.bits.size) {
      bit_at(number.range.high, place)
    } else {
      bit_at(number.range.low, place)
    }

  (value, count) = (number.value(s), number.bits.size)
  lies_between(s, number)
  if place < count {
    wires.spelled_bit(s, number.bits, value, place)
  } else if s.number(number.bits) < low_bits(number.range.low, count) {
    binary.same_high_bits(value, number.range.high, count, place)
  } else {
    binary.same_high_bits(value, number.range.low, count, place)
  }
}

proof fn lies_between(s: State, number: Number) {
  (low, high) = (number.range.low, number.range.high)
  (count, bits) = (number.bits.size, s.number(number.bits))

  require number.is_in_range(s)

  claim s.spells(number.bits, number.value(s))
  claim if bits < low_bits(low, count) {
    bits <= low_bits(high, count)
      and high_bits(low, count) < high_bits(high, count)
      and high_bits(number.value(s), count) == high_bits(high, count)
  } else {
    high_bits(number.value(s), count) == high_bits(low, count)
  }

  has_low_bits(s, number)
}

// In two's complement, the top bit is the sign.
pub proof fn top_is_sign(s: State, bits: [Wire], value: Int) {
  top = bits.size - 1

  require top >= 0, s.spells(bits, value), -pow2(top) <= value < pow2(top)

  claim s.is_on(bits[top]) == (value < 0)
  claim value == s.number(bits[..top]) - s.worth(bits[top], top)
}

proof fn bits_show_if_inside(number: Number, low: Int, high: Int) {
  count = number.bits.size
  (first, last) = (low_bits(low, count), low_bits(high, count))

  require number.range.low <= low <= high <= number.range.high

  claim every s: State {
    if number.is_in_range(s) {
      bits = s.number(number.bits)
      (low <= number.value(s) <= high)
        == if first <= last { first <= bits <= last } else { first <= bits or bits <= last }
    }
  } by {
    has_low_bits(s, number)
  }
}
