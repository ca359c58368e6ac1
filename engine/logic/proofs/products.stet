part of products

proof fn is_factor_of(s: State, factor: Factor, value: Int, width: Int) {
  count = factor.bits.size

  require s.spells(factor.bits, value)
  require if factor.is_signed {
    count > 0 and -pow2(count - 1) <= value < pow2(count - 1)
  } else {
    count == width or 0 <= value < pow2(count)
  }

  claim low_bits(factor.value(s), width) == low_bits(value, width)

  if factor.is_signed { numbers.top_is_sign(s, factor.bits, value) }
}

proof fn next_part(s: State, factor: Factor, place: Int, amount: Int) {
  require 0 <= place < factor.bits.size
  claim amount * factor.part(s, place + 1)
    == amount * factor.part(s, place) + factor.bit_times(s, place, amount)
}

proof fn next_term(left: Factor, place: Int, right: Factor, shift: Int) {
  require 0 <= place < left.bits.size, 0 <= shift < right.bits.size
  claim every s: State {
    term = if s.is_on(right.bits[shift]) { s.worth(left.bits[place], shift + place) } else { 0 }
    right.bit_times(s, shift, left.part(s, place + 1))
        - right.bit_times(s, shift, left.part(s, place))
      == if left.is_sign(place) == right.is_sign(shift) { term } else { -term }
  } by {
    next_part(s, left, place, 1)
    pow2_of_sum(shift, place)
  }
}

// A row's terms from `width` on make no difference.
proof fn ignores_high_terms(
  s: State,
  start: Int,
  left: Factor,
  place: Int,
  right: Factor,
  shift: Int,
  width: Int,
) {
  sum = start + right.bit_times(s, shift, left.part(s, place))

  require 0 <= place <= left.bits.size, 0 <= shift < right.bits.size, 0 <= width <= shift + place
  decreases left.bits.size - place

  claim low_bits(sum, width) == low_bits(start + right.bit_times(s, shift, left.value(s)), width)

  if place < left.bits.size {
    ignores_high_terms(s, start, left, place + 1, right, shift, width)
    next_term(left, place, right, shift)
    binary.ignores_high_bit(sum, width, shift + place)
  }
}

// Twice the product of the bit at `high` and the lowest few bits.
spec fn cross_terms(s: State, bits: [Wire], high: Int, count: Int) -> Int {
  opaque

  require 0 <= count <= high < bits.size
  claim if count == 0 { result == 0 }

  if s.is_on(bits[high]) { s.number(bits[..count]) * pow2(high + 1) } else { 0 }
}

proof fn next_cross_term(s: State, bits: [Wire], high: Int, low: Int) {
  require 0 <= low < high < bits.size
  claim cross_terms(s, bits, high, low + 1) - cross_terms(s, bits, high, low)
    == if s.is_on(bits[high]) { s.worth(bits[low], high + low + 1) } else { 0 }

  pow2_of_sum(high + 1, low)
}

proof fn last_terms(s: State, start: Int, bits: [Wire], high: Int, width: Int) {
  is_pair = high > 0 and s.is_on(bits[high - 1])
  cross = start + cross_terms(s, bits, high, max(high - 1, 0))
  one = if is_pair { 0 } else { s.worth(bits[high], 2 * high) }
  two = if is_pair { s.worth(bits[high], 2 * high + 1) } else { 0 }
  whole = start + square_of(s, bits[..high + 1]) - square_of(s, bits[..high])

  require 0 <= high < bits.size

  claim low_bits(low_bits(low_bits(cross, width) + one, width) + two, width)
    == low_bits(whole, width)

  prove whole == start + cross_terms(s, bits, high, high) + s.worth(bits[high], 2 * high) by {
    pow2_of_sum(high, high)
  }

  if high > 0 { next_cross_term(s, bits, high, high - 1) }
  binary.add_after_cut(cross, one, width)
  binary.add_after_cut(cross + one, two, width)
}
