// Circuits that multiply.

part proofs/products

import ../../specs/binary { low_bits }
import ../gates { Circuit, State, Wire, off }
import ../proofs/wires
import ./numbers { Number }
import ./sums { Sum }

// All of a number's bits in two's complement. If it's signed, the top one has a negative worth.
type Factor { bits: List<Wire>, is_signed: Bool }

// What the lowest few bits are worth.
spec fn Factor.part(self, s: State, count: Int) -> Int {
  opaque

  require 0 <= count <= @bits.size
  claim if count == 0 { result == 0 }

  has_sign = @is_signed and count == @bits.size and count > 0
  s.number(@bits[..count]) - if has_sign { s.worth(@bits[count - 1], count) } else { 0 }
}

spec fn Factor.value(self, s: State) -> Int { @part(s, @bits.size) }

// An amount times the worth of one bit.
spec fn Factor.bit_times(self, s: State, place: Int, amount: Int) -> Int {
  opaque

  require 0 <= place < @bits.size
  claim if amount == 0 or not s.is_on(@bits[place]) { result == 0 }

  if not s.is_on(@bits[place]) { return 0 }
  if @is_sign(place) { -amount * pow2(place) } else { amount * pow2(place) }
}

// Bits from `width` on can't affect the product, so they're left out.
fn Factor.new(edit circuit: Circuit, number: Number, width: Size) -> Factor {
  claim circuit.extends(old circuit) and result.bits.size <= width
  claim every s: State {
    if circuit.allows(s) and number.is_in_range(s) {
      low_bits(result.value(s), width) == low_bits(number.value(s), width)
    }
  } by {
    is_factor_of(s, result, number.value(s), width)
  }

  (low, high) = (number.range.low, number.range.high)
  count = if low < 0 { numbers.signed_width(low, high) } else { numbers.bit_width(high) }
  bits = numbers.widened(edit circuit, number, min(count, width))
  Factor { bits, is_signed: low < 0 and count < width }
}

fn Factor.is_sign(self, place: Size) -> Bool { @is_signed and place == @bits.size - 1 }

// Long multiplication, with a ripple of adders for each bit of the narrower factor.
pub fn product(edit circuit: Circuit, a: Number, b: Number, width: Size) -> List<Wire> {
  claim circuit.extends(old circuit) and result.size == width
  claim every s: State {
    if circuit.allows(s) and a.is_in_range(s) and b.is_in_range(s) {
      s.spells(result, a.value(s) * b.value(s))
    }
  }

  (wider, narrower) = if a.bits.size < b.bits.size { (b, a) } else { (a, b) }
  left = Factor.new(edit circuit, wider, width)
  right = Factor.new(edit circuit, narrower, width)
  prove every s: State {
    if circuit.allows(s) and a.is_in_range(s) and b.is_in_range(s) {
      low_bits(left.value(s) * right.value(s), width) == low_bits(a.value(s) * b.value(s), width)
    }
  } by {
    binary.same_low_bits(left.value(s), right.value(s), wider.value(s), narrower.value(s), width)
  }

  var bits = List.filled(width, off), excess: i128 = 0
  prove every s: State { s.number(bits) == 0 }
  for shift in 0..right.bits.size {
    invariant every s: State {
      if circuit.allows(s) {
        low_bits(s.number(bits) - excess, width)
          == low_bits(left.value(s) * right.part(s, shift), width)
      }
    }

    spec (old_bits, old_excess) = (bits, excess)
    excess += add_row(edit circuit, edit bits, left, right, shift)
    prove every s: State {
      if circuit.allows(s) {
        low_bits(s.number(bits) - excess, width)
          == low_bits(left.value(s) * right.part(s, shift + 1), width)
      }
    } by {
      row = right.bit_times(s, shift, left.value(s))
      next_part(s, right, shift, left.value(s))
      binary.add_to_both(
        s.number(bits) - (excess - old_excess),
        s.number(old_bits) + row,
        -old_excess,
        width,
      )
      binary.add_to_both(
        s.number(old_bits) - old_excess,
        left.value(s) * right.part(s, shift),
        row,
        width,
      )
    }
  }

  prove every s: State {
    low_bits(s.number(bits) + low_bits(-excess, width), width)
      == low_bits(s.number(bits) - excess, width)
  } by {
    binary.add_after_cut(-excess, s.number(bits), width)
  }

  numbers.add_to(edit circuit, edit bits, numbers.constant(-excess, width))
  bits
}

// Adds the left factor times one bit of the right. A term whose worth is negative is added as its
// opposite, and the excess is returned, to be taken off at the end. That's the method of Baugh and
// Wooley.
fn add_row(
  edit circuit: Circuit,
  edit bits: [Wire],
  left: Factor,
  right: Factor,
  shift: Size,
) -> i128 {
  require shift < right.bits.size, shift < bits.size
  proved require every place in shift + left.bits.size..bits.size { bits[place] == off }
  claim circuit.extends(old circuit)
  claim every place in shift + left.bits.size + 1..bits.size { bits[place] == off }
  claim every s: State {
    if circuit.allows(s) {
      low_bits(s.number(bits) - result, bits.size)
        == low_bits(s.number(old bits) + right.bit_times(s, shift, left.value(s)), bits.size)
    }
  }

  digit = right.bits[shift]
  if digit == off { return 0 }

  count = min(left.bits.size, bits.size - shift)
  var carry = off, excess: i128 = 0
  for place in 0..count {
    invariant every s: State {
      if circuit.allows(s) {
        s.number(bits) + s.worth(carry, shift + place) - excess
          == s.number(old bits) + right.bit_times(s, shift, left.part(s, place))
      }
    }

    spec before = bits
    edit total = bits[shift + place]
    if left.is_sign(place) == right.is_sign(shift) {
      (total, carry) = circuit.add_product(total, carry, left.bits[place], digit)
    } else {
      term = circuit.both(left.bits[place], digit).inverted()
      (total, carry) = circuit.add_bits(total, term, carry)
      excess += i128(1) << (shift + place)
    }

    proof {
      wires.replaced(before, bits, shift + place)
      next_term(left, place, right, shift)
      pow2_is_shift(shift + place)
    }
  }

  spec before = bits
  if shift + count < bits.size {
    bits[shift + count] = carry
    proof wires.replaced(before, bits, shift + count)
  } else {
    prove every s: State {
      if circuit.allows(s) {
        low_bits(s.number(bits) - excess, bits.size)
          == low_bits(s.number(old bits) + right.bit_times(s, shift, left.value(s)), bits.size)
      }
    } by {
      binary.ignores_high_bit(s.number(bits) - excess, bits.size, bits.size)
      ignores_high_terms(s, s.number(old bits), left, count, right, shift, bits.size)
    }
  }

  excess
}

// A square has each product of two different bits twice, so it takes half the work.
pub fn square(edit circuit: Circuit, number: Number, width: Size) -> List<Wire> {
  claim circuit.extends(old circuit) and result.size == width
  claim every s: State {
    if circuit.allows(s) and number.is_in_range(s) {
      s.spells(result, number.value(s) * number.value(s))
    }
  }

  (bits, _) = numbers.split_sign(edit circuit, number)
  var sum = Sum.new(width)
  for high in 0..bits.size {
    // The sum is the square of the bits below this one.
    invariant every s: State {
      if circuit.allows(s) { sum.value(s) == low_bits(square_of(s, bits[..high]), width) }
    }

    grow_square(edit circuit, edit sum, bits, high)
    prove every s: State {
      if circuit.allows(s) {
        sum.value(s) == low_bits(square_of(s, bits[..high + 1]), width)
      }
    } by {
      smaller = square_of(s, bits[..high])
      binary.add_after_cut(smaller, square_of(s, bits[..high + 1]) - smaller, width)
    }
  }

  sum.resolved(edit circuit)
}

spec fn square_of(s: State, bits: [Wire]) -> Int {
  opaque

  claim if bits.size == 0 { result == 0 }

  s.number(bits) * s.number(bits)
}

// Adds what one more bit adds to the square of those below it.
fn grow_square(edit circuit: Circuit, edit sum: Sum, bits: [Wire], high: Size) {
  spec width = (old sum).width()

  require high < bits.size
  claim circuit.extends(old circuit) and sum.width() == width
  claim every s: State {
    if circuit.allows(s) {
      sum.value(s) == low_bits(
        (old sum).value(s) + square_of(s, bits[..high + 1]) - square_of(s, bits[..high]),
        width,
      )
    }
  } by {
    last_terms(s, (old sum).value(s), bits, high, width)
  }

  bit = bits[high]

  for low in 0..max(high - 1, 0) {
    // The sum has gained this bit's products with the bits below `low`.
    invariant every s: State {
      if circuit.allows(s) {
        sum.value(s) == low_bits((old sum).value(s) + cross_terms(s, bits, high, low), width)
      }
    }

    term = circuit.both(bit, bits[low])
    sum.add_bit(edit circuit, term, high + low + 1)
    prove every s: State {
      if circuit.allows(s) {
        sum.value(s) == low_bits((old sum).value(s) + cross_terms(s, bits, high, low + 1), width)
      }
    } by {
      next_cross_term(s, bits, high, low)
      binary.add_after_cut(
        (old sum).value(s) + cross_terms(s, bits, high, low),
        s.worth(term, high + low + 1),
        width,
      )
    }
  }

  // The bit's own square and its product with the bit below have the same worth, and their sum is
  // known without an adder.
  below = bits.get(high - 1) else off
  one = circuit.both(bit, below.inverted())
  sum.add_bit(edit circuit, one, 2 * high)
  two = circuit.both(bit, below)
  sum.add_bit(edit circuit, two, 2 * high + 1)
}
