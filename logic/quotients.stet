// Circuits that divide and take square roots.

import ../gates { Circuit, Wire, off, on }
import ./numbers { Number }

pub type Wanted = quotient | remainder

// Rounds toward zero. The answer means nothing where b is zero.
pub fn divide(
  edit circuit: Circuit,
  a: Number,
  b: Number,
  wanted: Wanted,
  width: Size,
) -> List<Wire> {
  (dividend, a_is_negative) = numbers.split_sign(edit circuit, a)
  (divisor, b_is_negative) = numbers.split_sign(edit circuit, b)
  least_divisor = max(1, max(b.range.low, -b.range.high))
  quotient_width = numbers.bit_width(i128(a.range.magnitude()) / least_divisor)

  var rest = dividend
  quotient = divide_unsigned(edit circuit, edit rest, divisor, quotient_width)
  (magnitude, is_negative) = match wanted {
    :quotient => (quotient, circuit.differ(a_is_negative, b_is_negative))
    :remainder => (rest, a_is_negative)
  }

  numbers.negated_where(edit circuit, is_negative, numbers.resized(magnitude, width))
}

// Long division. `rest` starts as the dividend, and ends as the remainder. The width has to be
// enough for the whole quotient.
fn divide_unsigned(
  edit circuit: Circuit,
  edit rest: [Wire],
  divisor: [Wire],
  width: Size,
) -> List<Wire> {
  require width <= rest.size

  // This says, for each place, whether the divisor has a bit there or higher. It lets each step
  // work on just the planes that the shifted divisor shares with the dividend.
  var reaches = List.filled(divisor.size + 1, off)
  for place, bit in reverse divisor { reaches[place] = circuit.either(bit, reaches[place + 1]) }

  var quotient = List.filled(width, off)
  for shift in reverse 0..width {
    // What's left is less than twice the shifted divisor, so it has at most one more plane. It's
    // then less than the divisor itself.
    edit window = rest[shift..].first_items(divisor.size + 1)
    sticks_out = reaches.get(window.size) else off
    quotient[shift] = subtract_if_it_fits(edit circuit, edit window, divisor, sticks_out.inverted())
    if edit window.get(divisor.size) is some(top) { top = off }
  }

  quotient
}

// Where it's allowed, subtracts the amount from the window if it's no larger, and returns whether
// it did. It ignores any bits of the amount that are past the window's end.
fn subtract_if_it_fits(
  edit circuit: Circuit,
  edit window: [Wire],
  amount: [Wire],
  is_allowed: Wire,
) -> Wire {
  var less = copy window
  has_enough = numbers.subtract_from(edit circuit, edit less, amount)

  // An adder's carry stays in the machine's registers, where the choices below need it.
  (_, fits) = circuit.add_bits(is_allowed, off, has_enough)
  for place, edit bit in window { bit = circuit.choose(fits, less[place], bit) }
  fits
}

// Finds a square root one bit at a time. It means nothing where the number is negative.
//
// Setting bit b of the root r adds (2r + 2^b) * 2^b to its square. `trial` holds 2r, so with bit b
// set it's the first of those factors.
pub fn square_root(edit circuit: Circuit, number: Number, width: Size) -> List<Wire> {
  var rest = numbers.widened(edit circuit, number, numbers.bit_width(max(number.range.high, 0)))
  var trial = List.filled(rest.size.ceil_div(2) + 1, off)
  for bit in reverse 0..trial.size - 1 {
    trial[bit] = on
    trial[bit + 1] = off
    end = min(bit + trial.size + 1, rest.size)
    trial[bit + 1] = subtract_if_it_fits(edit circuit, edit rest[2 * bit..end], trial[bit..], on)
  }

  numbers.resized(trial[1..], width)
}
