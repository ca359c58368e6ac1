// Circuits that multiply.

import ../gates { Circuit, Wire, off }
import ./numbers { Number }
import ./sums { Sum }

// All of a number's bits in two's complement. If it's signed, the top one has a negative worth.
type Factor { bits: List<Wire>, is_signed: Bool }

// Bits from `width` on can't affect the product, so they're left out.
fn Factor.new(edit circuit: Circuit, number: Number, width: Size) -> Factor {
  (low, high) = (number.range.low, number.range.high)
  count = if low < 0 { numbers.signed_width(low, high) } else { numbers.bit_width(high) }
  bits = numbers.widened(edit circuit, number, min(count, width))
  Factor { bits, is_signed: low < 0 and count < width }
}

fn Factor.is_sign(self, place: Size) -> Bool { @is_signed and place == @bits.size - 1 }

// Long multiplication, with a ripple of adders for each bit of the narrower factor.
pub fn product(edit circuit: Circuit, a: Number, b: Number, width: Size) -> List<Wire> {
  (wider, narrower) = if a.bits.size < b.bits.size { (b, a) } else { (a, b) }
  left = Factor.new(edit circuit, wider, width)
  right = Factor.new(edit circuit, narrower, width)

  // A bit whose worth is negative is added as its opposite, and its worth is taken off at the end.
  // That's the method of Baugh and Wooley.
  var bits = List.filled(width, off), excess: i128 = 0
  for shift, digit in right.bits {
    if digit == off { continue }

    var carry = off
    for place, bit in left.bits.first_items(width - shift) {
      edit total = bits[shift + place]
      if left.is_sign(place) == right.is_sign(shift) {
        (total, carry) = circuit.add_product(total, carry, bit, digit)
      } else {
        term = circuit.both(bit, digit).inverted()
        (total, carry) = circuit.add_bits(total, term, carry)
        excess += i128(1) << (shift + place)
      }
    }

    if edit bits.get(shift + left.bits.size) is some(top) { top = carry }
  }

  numbers.add_to(edit circuit, edit bits, numbers.constant(-excess, width))
  bits
}

// A square has each product of two different bits twice, so it takes half the work.
pub fn square(edit circuit: Circuit, number: Number, width: Size) -> List<Wire> {
  (bits, _) = numbers.split_sign(edit circuit, number)
  var sum = Sum.new(width)
  for high, bit in bits {
    for low in 0..high - 1 {
      term = circuit.both(bit, bits[low])
      sum.add_bit(edit circuit, term, high + low + 1)
    }

    // The bit's own square and its product with the bit below have the same worth, and their sum is
    // known without an adder.
    below = bits.get(high - 1) else off
    one = circuit.both(bit, below.inverted())
    sum.add_bit(edit circuit, one, 2 * high)
    two = circuit.both(bit, below)
    sum.add_bit(edit circuit, two, 2 * high + 1)
  }

  sum.resolved(edit circuit)
}
