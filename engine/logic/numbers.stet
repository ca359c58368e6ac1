// Numbers on wires, and the circuits that widen, add, compare and select them.
//
// Bits are listed lowest first. A result is worked out modulo 2^width, so it's exact if the caller,
// who knows its range, asks for that range's count of planes.

part proofs/numbers

import ../../ranges { PlaneCount, Range }
import ../../specs/binary { bit_at, high_bits, low_bits }
import ../gates { Circuit, State, Wire, off, on }
import ../proofs/wires

// A value in the range, as its lowest bits in two's complement. There are just enough to tell the
// range's values apart, so the higher bits follow from them.
pub data Number { range: Range, bits: List<Wire> } where bits.size == range.plane_count()

pub spec fn Number.value(self, s: State) -> Int { @range.value_of(s.number(@bits)) }

pub spec fn Number.is_in_range(self, s: State) -> Bool { @range.low <= @value(s) <= @range.high }

pub fn Number.only(value: Int) -> Number {
  claim every s: State { result.value(s) == value and result.is_in_range(s) }

  Number { range: Range.only(value), bits: [] }
}

// The count of bits in a number that isn't negative.
pub fn bit_width(number: i128) -> Size {
  require number >= 0
  claim number < pow2(result) and result < 128
  claim result == 0 or pow2(result - 1) <= number

  width = match u64.of(number) {
    some(word) => word.bit_width()
    none => 64 + u64(number >> 64).bit_width()
  }

  prove number >> width == 0 and (width == 0 or number >> (width - 1) == 1) by bits

  proof if width > 0 { binary.shifts(number, width - 1) }

  width
}

// The count of bits that two's complement needs for low..=high, with the sign.
pub fn signed_width(low: i128, high: i128) -> Size {
  claim result > 0 and -pow2(result - 1) <= low and high < pow2(result - 1)

  bit_width(max(0, max(-low - 1, high))) + 1
}

fn bit_of(number: i128, place: Size) -> Wire {
  require place < 128
  claim result == Wire.of(bit_at(number, place))

  proof binary.shifts(number, place)
  Wire.of(((number >> place) & 1) != 0)
}

pub fn constant(value: i128, width: Size) -> List<Wire> {
  claim result.size == width
  claim every s: State { s.spells(result, value) } by { wires.spelled_by_bits(s, result, value) }

  List.filled_by(width, place => bit_of(value, place))
}

// Cuts an unsigned number short, or extends it with zeros.
pub fn resized(bits: [Wire], width: Size) -> List<Wire> {
  claim result.size == width
  claim every s: State { s.spells(result, s.number(bits)) } by {
    prove every place, wire in result { s.is_on(wire) == bit_at(s.number(bits), place) } by {
      wires.bit(bits, place)
    }

    wires.spelled_by_bits(s, result, s.number(bits))
  }

  List.filled_by(width, place => bits.get(place) else off)
}

// An unsigned number times 2^count.
pub fn shifted(bits: [Wire], count: Size) -> List<Wire> {
  claim every s: State { s.number(result) == s.number(bits) * pow2(count) } by {
    wires.split(s, result, count)
    wires.all_off(s, result[..count])
  }

  List.filled(count, off) + bits
}

// The number modulo 2^width.
pub fn widened(edit circuit: Circuit, number: Number, width: Size) -> List<Wire> {
  claim circuit.extends(old circuit) and result.size == width
  claim every s: State {
    if circuit.allows(s) and number.is_in_range(s) { s.spells(result, number.value(s)) }
  } by {
    wires.spelled_by_bits(s, result, number.value(s))
  }

  // The higher bits are either those of the range's low end, or those of its high end.
  (low, high, count) = (number.range.low, number.range.high, number.bits.size)
  is_plain = width <= count or (low >> count) == (high >> count)
  is_high = if is_plain { off } else { has_wrapped(edit circuit, number) }
  proof {
    binary.shifts(low, count)
    binary.shifts(high, count)
  }

  var bits = List.filled(width, off)
  for place in 0..width {
    invariant every s: State {
      if circuit.allows(s) and number.is_in_range(s) {
        every done in 0..place { s.is_on(bits[done]) == bit_at(number.value(s), done) }
      }
    }

    bits[place] =
      number.bits.get(place) else circuit.choose(is_high, bit_of(high, place), bit_of(low, place))
    prove every s: State {
      if circuit.allows(s) and number.is_in_range(s) {
        s.is_on(bits[place]) == bit_at(number.value(s), place)
      }
    } by {
      lies_between(s, number)
      bit_follows(s, number, place)
    }
  }

  bits
}

// Whether the number has reached the multiple of 2^bits.size that its range crosses.
fn has_wrapped(edit circuit: Circuit, number: Number) -> Wire {
  spec count = number.bits.size

  proved require (number.range.low >> count) != (number.range.high >> count)
  claim circuit.extends(old circuit)
  claim every s: State {
    if circuit.allows(s) and number.is_in_range(s) {
      s.is_on(result) == (s.number(number.bits) < low_bits(number.range.low, count))
    }
  } by {
    lies_between(s, number)
  }

  // Any limit above `last` and up to `first` would do, and the roundest takes the fewest gates.
  first = lowest(number.range.low, number.bits.size)
  last = lowest(number.range.high, number.bits.size)
  proof {
    binary.shifts(number.range.low, count)
    binary.shifts(number.range.high, count)
  }

  below_constant(edit circuit, number.bits, roundest(last, first))
}

pub fn lowest(value: i128, count: PlaneCount) -> u64 {
  claim result == low_bits(value, count)

  proof binary.shifts(value, count)
  u64(value & ((i128(1) << count) - 1))
}

// The number in this span that ends with the most zeros.
fn roundest(above: u64, up_to: u64) -> u64 {
  proved require above < up_to
  claim above < result <= up_to

  zero_count = (above ^ up_to).bit_width() - 1
  (up_to >> zero_count) << zero_count
}

// Whether the unsigned number is less than a limit of up to 2^bits.size.
pub fn below_constant(edit circuit: Circuit, bits: [Wire], limit: i128) -> Wire {
  require limit >= 0, bits.size < 128
  claim circuit.extends(old circuit)
  claim every s: State {
    if circuit.allows(s) { s.is_on(result) == (s.number(bits) < limit) }
  }

  proof binary.shifts(limit, bits.size)

  if (limit >> bits.size) > 0 { return on }

  var is_below = off
  for place, bit in bits {
    invariant every s: State {
      if circuit.allows(s) {
        s.is_on(is_below) == (s.number(bits[..place]) < low_bits(limit, place))
      }
    }

    is_below = circuit.add_bits(bit.inverted(), bit_of(limit, place), is_below).1
    proof binary.next_bit(limit, place)
  }

  is_below
}

// Adds b to a, and drops the carry out of a's top bit.
pub fn add_to(edit circuit: Circuit, edit a: [Wire], b: [Wire]) {
  claim circuit.extends(old circuit)
  claim every s: State {
    if circuit.allows(s) { s.spells(a, s.number(old a) + s.number(b)) }
  }

  var carry = off
  for place in 0..a.size {
    invariant circuit.extends(old circuit) and a[place..] == (old a)[place..]
    invariant every s: State {
      if circuit.allows(s) {
        s.number(a[..place]) + s.worth(carry, place)
          == s.number((old a)[..place]) + low_bits(s.number(b), place)
      }
    }

    (a[place], carry) = circuit.add_bits(a[place], b.get(place) else off, carry)
    proof {
      wires.one_more(a, place)
      wires.one_more(old a, place)
      wires.bit(b, place)
    }
  }

  prove every s: State {
    if circuit.allows(s) { s.spells(a, s.number(old a) + s.number(b)) }
  } by {
    binary.splits(s.number(b), a.size)
    binary.splits_as(
      s.number(old a) + s.number(b),
      a.size,
      high_bits(s.number(b), a.size) + s.bit(carry),
      s.number(a),
    )
  }
}

// Subtracts b from a, and returns whether that needed no borrow. Any more bits of b are ignored.
pub fn subtract_from(edit circuit: Circuit, edit a: [Wire], b: [Wire]) -> ignorable Wire {
  claim circuit.extends(old circuit)
  claim every s: State {
    if circuit.allows(s) {
      s.spells(a, s.number(old a) - s.number(b))
        and s.is_on(result) == (s.number(old a) >= low_bits(s.number(b), a.size))
    }
  }

  var carry = on
  for place in 0..a.size {
    invariant every s: State {
      if circuit.allows(s) {
        s.number(a[..place]) + s.worth(carry, place) - pow2(place)
          == s.number((old a)[..place]) - low_bits(s.number(b), place)
      }
    }

    (a[place], carry) = circuit.add_bits(a[place], (b.get(place) else off).inverted(), carry)
    proof wires.bit(b, place)
  }

  prove every s: State {
    if circuit.allows(s) { s.spells(a, s.number(old a) - s.number(b)) }
  } by {
    binary.splits(s.number(b), a.size)
    binary.splits_as(
      s.number(old a) - s.number(b),
      a.size,
      s.bit(carry) - 1 - high_bits(s.number(b), a.size),
      s.number(a),
    )
  }

  carry
}

pub fn sum(edit circuit: Circuit, a: Number, b: Number, width: Size) -> List<Wire> {
  claim circuit.extends(old circuit) and result.size == width
  claim every s: State {
    if circuit.allows(s) and a.is_in_range(s) and b.is_in_range(s) {
      s.spells(result, a.value(s) + b.value(s))
    }
  } by {
    binary.cut_first(a.value(s), b.value(s), width)
  }

  var bits = widened(edit circuit, a, width)
  addend = widened(edit circuit, b, width)
  add_to(edit circuit, edit bits, addend)
  bits
}

pub fn difference(edit circuit: Circuit, a: Number, b: Number, width: Size) -> List<Wire> {
  claim circuit.extends(old circuit) and result.size == width
  claim every s: State {
    if circuit.allows(s) and a.is_in_range(s) and b.is_in_range(s) {
      s.spells(result, a.value(s) - b.value(s))
    }
  } by {
    binary.cut_first(a.value(s), b.value(s), width)
  }

  var bits = widened(edit circuit, a, width)
  amount = widened(edit circuit, b, width)
  subtract_from(edit circuit, edit bits, amount)
  bits
}

pub fn is_less(edit circuit: Circuit, a: Number, b: Number) -> Wire {
  claim circuit.extends(old circuit)
  claim every s: State {
    if circuit.allows(s) and a.is_in_range(s) and b.is_in_range(s) {
      s.is_on(result) == (a.value(s) < b.value(s))
    }
  }

  (low, high) = (a.range.low - b.range.high, a.range.high - b.range.low)
  if high < 0 { return on }
  if low >= 0 { return off }

  width = signed_width(low, high)
  bits = difference(edit circuit, a, b, width)
  prove every s: State {
    if circuit.allows(s) and a.is_in_range(s) and b.is_in_range(s) {
      s.is_on(bits[width - 1]) == (a.value(s) < b.value(s))
    }
  } by {
    top_is_sign(s, bits, a.value(s) - b.value(s))
  }

  bits[width - 1]
}

pub fn is_equal(edit circuit: Circuit, a: Number, b: Number) -> Wire {
  claim circuit.extends(old circuit)
  claim every s: State {
    if circuit.allows(s) and a.is_in_range(s) and b.is_in_range(s) {
      s.is_on(result) == (a.value(s) == b.value(s))
    }
  }

  (low, high) = (a.range.low - b.range.high, a.range.high - b.range.low)
  if high < 0 or low > 0 { return off }

  // Zero is the only multiple of 2^width that the difference can be.
  width = bit_width(max(-low, high))
  a_bits = widened(edit circuit, a, width)
  b_bits = widened(edit circuit, b, width)
  var differs = off
  for place in 0..width {
    invariant every s: State {
      if circuit.allows(s) {
        s.is_on(differs) == (s.number(a_bits[..place]) != s.number(b_bits[..place]))
      }
    }

    here = circuit.differ(a_bits[place], b_bits[place])
    differs = circuit.either(differs, here)
  }

  prove every s: State {
    if circuit.allows(s) and a.is_in_range(s) and b.is_in_range(s) {
      s.is_on(differs) == (a.value(s) != b.value(s))
    }
  } by {
    binary.are_near(a.value(s), b.value(s), width)
  }

  differs.inverted()
}

// Whether the number is outside the range.
pub fn is_outside(edit circuit: Circuit, number: Number, range: Range) -> Wire {
  claim circuit.extends(old circuit)
  claim every s: State {
    if circuit.allows(s) and number.is_in_range(s) {
      s.is_on(result) == not (range.low <= number.value(s) <= range.high)
    }
  }

  low = max(range.low, number.range.low)
  high = min(range.high, number.range.high)
  if low > high { return on }

  // The bits of low..=high run from `first` to `last`, and may pass through zero on the way.
  (first, last) = (lowest(low, number.bits.size), lowest(high, number.bits.size))
  proof bits_show_if_inside(number, low, high)
  is_before = below_constant(edit circuit, number.bits, first)
  is_after = below_constant(edit circuit, number.bits, i128(last) + 1).inverted()
  if first <= last {
    circuit.either(is_before, is_after)
  } else {
    circuit.both(is_before, is_after)
  }
}

pub fn select(
  edit circuit: Circuit,
  selector: Wire,
  if_on: Number,
  if_off: Number,
  width: Size,
) -> List<Wire> {
  claim circuit.extends(old circuit) and result.size == width
  claim every s: State {
    if circuit.allows(s) and if_on.is_in_range(s) and if_off.is_in_range(s) {
      s.spells(result, if s.is_on(selector) { if_on.value(s) } else { if_off.value(s) })
    }
  }

  on_bits = widened(edit circuit, if_on, width)
  var bits = widened(edit circuit, if_off, width)
  replace_where(edit circuit, selector, edit bits, on_bits)
  bits
}

// Replaces the bits with the others, where the selector is on.
pub fn replace_where(edit circuit: Circuit, selector: Wire, edit bits: [Wire], others: [Wire]) {
  require others.size == bits.size
  claim circuit.extends(old circuit)
  claim every s: State {
    if circuit.allows(s) {
      s.number(bits) == if s.is_on(selector) { s.number(others) } else { s.number(old bits) }
    }
  } by {
    wires.same_bits(s, bits, s, if s.is_on(selector) { others } else { old bits })
  }

  for place in 0..bits.size {
    bits[place] = circuit.choose(selector, others[place], bits[place])
  }
}

// The number's distance above a base, modulo 2^width.
pub fn distance_above(
  edit circuit: Circuit,
  number: Number,
  base: i128,
  width: Size,
) -> List<Wire> {
  claim circuit.extends(old circuit) and result.size == width
  claim every s: State {
    if circuit.allows(s) and number.is_in_range(s) { s.spells(result, number.value(s) - base) }
  } by {
    binary.cut_first(number.value(s), base, width)
  }

  var bits = widened(edit circuit, number, width)
  if base != 0 {
    subtract_from(edit circuit, edit bits, constant(base, width))
  }

  bits
}

// Negates the bits where the selector is on, by flipping those above the lowest that's set.
pub fn negated_where(edit circuit: Circuit, selector: Wire, bits: [Wire]) -> List<Wire> {
  claim circuit.extends(old circuit) and result.size == bits.size
  claim every s: State {
    if circuit.allows(s) {
      s.spells(result, if s.is_on(selector) { -s.number(bits) } else { s.number(bits) })
    }
  } by {
    binary.fits(s.number(result), bits.size)
    binary.ignores_multiple(-s.number(bits), bits.size, 1)
  }

  var negated = copy bits, flips = off
  for place, bit in bits {
    invariant every s: State {
      if circuit.allows(s) {
        done = s.number(bits[..place])
        s.is_on(flips) == (s.is_on(selector) and done > 0)
          and s.number(negated[..place]) == if s.is_on(flips) { pow2(place) - done } else { done }
      }
    }

    negated[place] = circuit.differ(bit, flips)
    flips = circuit.add_bits(bit, selector, flips).1
  }

  negated
}

// The absolute value, and whether the number is negative.
pub fn split_sign(edit circuit: Circuit, number: Number) -> (List<Wire>, Wire) {
  claim circuit.extends(old circuit)
  claim every s: State {
    if circuit.allows(s) and number.is_in_range(s) {
      s.number(result.0) == number.value(s).abs() and s.is_on(result.1) == (number.value(s) < 0)
    }
  } by {
    width = result.0.size
    binary.fits(0, width)
    binary.cut_first(0, number.value(s), width)
  }

  is_negative = is_less(edit circuit, number, Number.only(0))
  bits = widened(edit circuit, number, bit_width(max(-number.range.low, number.range.high)))
  (negated_where(edit circuit, is_negative, bits), is_negative)
}

// The number as a round constant, and an unsigned number that's added to that.
pub fn split_base(edit circuit: Circuit, number: Number) -> (i128, List<Wire>) {
  claim circuit.extends(old circuit)
  claim every s: State {
    if circuit.allows(s) and number.is_in_range(s) {
      result.0 + s.number(result.1) == number.value(s)
    }
  }

  count = number.bits.size
  if count == 0 { return (number.range.low, []) }

  // Taking away a multiple of the top bit's worth needs no gates for the bits below it.
  base = number.range.low - lowest(number.range.low, count - 1)
  (base, distance_above(edit circuit, number, base, bit_width(number.range.high - base)))
}
