// Circuits that divide and take square roots.

part proofs/quotients

import ../../ranges { is_root, nearest_quotient, root_of }
import ../../specs/binary { low_bits }
import ../gates { Circuit, State, Wire, off, on }
import ../proofs/wires
import ./numbers { Number }

pub type Wanted = quotient | remainder

pub spec fn Wanted.of(self, dividend: Int, divisor: Int) -> Int {
  opaque

  require divisor != 0

  match self {
    :quotient => dividend / divisor
    :remainder => dividend % divisor
  }
}

// Rounds toward zero. The answer means nothing where b is zero.
pub fn divide(
  edit circuit: Circuit,
  a: Number,
  b: Number,
  wanted: Wanted,
  width: Size,
) -> List<Wire> {
  claim circuit.extends(old circuit) and result.size == width
  claim every s: State {
    if circuit.allows(s) and a.is_in_range(s) and b.is_in_range(s) and b.value(s) != 0 {
      s.spells(result, wanted.of(a.value(s), b.value(s)))
    }
  }

  Division { quotient, rest, a_is_negative, b_is_negative } = divide_magnitudes(edit circuit, a, b)
  spec answers = (quotient, rest)
  (magnitude, is_negative) = match wanted {
    :quotient => (quotient, circuit.differ(a_is_negative, b_is_negative))
    :remainder => (rest, a_is_negative)
  }

  prove every s: State {
    if circuit.allows(s) and a.is_in_range(s) and b.is_in_range(s) and b.value(s) != 0 {
      wanted.of(a.value(s), b.value(s)) == signed(s.number(magnitude), s.is_on(is_negative))
    }
  } by {
    has_sign(a.value(s), b.value(s), s.number(answers.0), s.number(answers.1), wanted)
  }

  with_sign(edit circuit, magnitude, is_negative, width)
}

// Rounds to the nearest integer, or to the even one in a tie.
pub fn divide_to_nearest(
  edit circuit: Circuit,
  number: Number,
  divisor: Int,
  width: Size,
) -> List<Wire> {
  require divisor != 0
  claim circuit.extends(old circuit) and result.size == width
  claim every s: State {
    if circuit.allows(s) and number.is_in_range(s) {
      s.spells(result, nearest_quotient(number.value(s), divisor))
    }
  }

  Division { quotient, rest, a_is_negative, .. } =
    divide_magnitudes(edit circuit, number, Number.only(divisor))
  goes_up = rounds_up(edit circuit, quotient, rest, i128(divisor).abs())

  var magnitude = numbers.resized(quotient, width)
  numbers.add_to(edit circuit, edit magnitude, [goes_up])
  is_negative = a_is_negative.inverted_if(divisor < 0)
  prove every s: State {
    if circuit.allows(s) and number.is_in_range(s) {
      low_bits(signed(s.number(magnitude), s.is_on(is_negative)), width)
        == low_bits(nearest_quotient(number.value(s), divisor), width)
    }
  } by {
    is_rounded(number.value(s), divisor, s.number(quotient), s.number(rest), s.is_on(goes_up))
    binary.add_after_cut(s.number(quotient), s.bit(goes_up), width)
    binary.cut_first(0, s.number(quotient) + s.bit(goes_up), width)
  }

  with_sign(edit circuit, magnitude, is_negative, width)
}

// The quotient and the remainder of two numbers' absolute values, and the signs that they had.
data Division { quotient: List<Wire>, rest: List<Wire>, a_is_negative: Wire, b_is_negative: Wire }

// The answer means nothing where b is zero.
fn divide_magnitudes(edit circuit: Circuit, a: Number, b: Number) -> Division {
  claim circuit.extends(old circuit)
  claim every s: State {
    if circuit.allows(s) and a.is_in_range(s) and b.is_in_range(s) and b.value(s) != 0 {
      is_divided(
        a.value(s).abs(),
        b.value(s).abs(),
        s.number(result.quotient),
        s.number(result.rest),
        0,
      )
        and s.is_on(result.a_is_negative) == (a.value(s) < 0)
        and s.is_on(result.b_is_negative) == (b.value(s) < 0)
    }
  }

  (dividend, a_is_negative) = numbers.split_sign(edit circuit, a)
  (divisor, b_is_negative) = numbers.split_sign(edit circuit, b)
  least_divisor = max(1, max(b.range.low, -b.range.high))
  quotient_width = numbers.bit_width(i128(a.range.magnitude()) / least_divisor)

  prove every s: State {
    if circuit.allows(s) and a.is_in_range(s) and b.is_in_range(s) and b.value(s) != 0 {
      s.number(dividend) < shifted(s.number(divisor), quotient_width)
    }
  } by {
    quotient_fits(
      s.number(dividend),
      s.number(divisor),
      a.range.magnitude(),
      least_divisor,
      quotient_width,
    )
  }

  var rest = dividend
  quotient = divide_unsigned(edit circuit, edit rest, divisor, quotient_width)
  Division { quotient, rest, a_is_negative, b_is_negative }
}

// The magnitude or its opposite, modulo 2^width.
fn with_sign(
  edit circuit: Circuit,
  magnitude: [Wire],
  is_negative: Wire,
  width: Size,
) -> List<Wire> {
  claim circuit.extends(old circuit) and result.size == width
  claim every s: State {
    if circuit.allows(s) {
      s.spells(result, signed(s.number(magnitude), s.is_on(is_negative)))
    }
  } by {
    binary.cut_first(0, s.number(magnitude), width)
  }

  numbers.negated_where(edit circuit, is_negative, numbers.resized(magnitude, width))
}

// Whether twice the remainder is above the divisor. Adding an odd quotient's lowest bit only makes
// a difference in a tie.
fn rounds_up(edit circuit: Circuit, quotient: [Wire], rest: [Wire], divisor: i128) -> Wire {
  claim circuit.extends(old circuit)
  claim every s: State {
    if circuit.allows(s) {
      s.is_on(result) == (2 * s.number(rest) + s.number(quotient) % 2 > divisor)
    }
  } by {
    if quotient.size > 0 { one_below(s, quotient, 0) }
    one_below(s, [quotient.get(0) else off] + rest, 0)
  }

  is_odd = quotient.get(0) else off
  numbers.below_constant(edit circuit, [is_odd] + rest, divisor + 1).inverted()
}

// Long division. `rest` starts as the dividend, and ends as the remainder. The width has to be
// enough for the whole quotient.
fn divide_unsigned(
  edit circuit: Circuit,
  edit rest: [Wire],
  divisor: [Wire],
  width: Size,
) -> List<Wire> {
  require width <= rest.size
  claim circuit.extends(old circuit)
  claim every s: State {
    if circuit.allows(s) and s.number(old rest) < shifted(s.number(divisor), width) {
      is_divided(s.number(old rest), s.number(divisor), s.number(result), s.number(rest), 0)
    }
  }

  // This lets each step work on just the planes that the shifted divisor shares with the dividend.
  reaches = places_reached(edit circuit, divisor)

  var quotient = List.filled(width, off)

  for shift in reverse 0..width {
    // The dividend is the quotient so far times the shifted divisor, plus what's left.
    invariant every s: State {
      if circuit.allows(s) and s.number(old rest) < shifted(s.number(divisor), width) {
        is_divided(
          s.number(old rest),
          s.number(divisor),
          s.number(quotient[shift..]),
          s.number(rest),
          shift,
        )
      }
    }

    // What's left is less than twice the shifted divisor, so it has at most one more plane.
    spec earlier = rest
    end = min(shift + divisor.size + 1, rest.size)
    sticks_out = reaches.get(end - shift) else off
    quotient[shift] = divide_once(edit circuit, edit rest[shift..end], divisor, sticks_out)
    prove every s: State {
      if circuit.allows(s) and s.number(old rest) < shifted(s.number(divisor), width) {
        is_divided(
          s.number(old rest),
          s.number(divisor),
          s.number(quotient[shift..]),
          s.number(rest),
          shift,
        )
      }
    } by {
      one_below(s, quotient, shift)
      division_step(
        s,
        s.number(old rest),
        divisor,
        s.number(quotient[shift + 1..]),
        earlier,
        rest,
        shift,
        s.is_on(quotient[shift]),
      )
    }
  }

  quotient
}

// For each place, whether the number has a bit there or higher.
fn places_reached(edit circuit: Circuit, bits: [Wire]) -> List<Wire> {
  claim circuit.extends(old circuit) and result.size == bits.size + 1
  claim every s: State {
    if circuit.allows(s) {
      every place, wire in result { s.is_on(wire) == (s.number(bits) >= pow2(place)) }
    }
  } by {
    prove every place, wire in result { s.is_on(wire) == (s.number(bits) >= pow2(place)) } by {
      wires.split(s, bits, place)
    }
  }

  var reaches = List.filled(bits.size + 1, off)
  for place in reverse 0..bits.size {
    invariant every s: State {
      if circuit.allows(s) {
        every done in place..bits.size + 1 {
          s.is_on(reaches[done]) == (s.number(bits[done..]) > 0)
        }
      }
    }

    reaches[place] = circuit.either(bits[place], reaches[place + 1])
    prove every s: State {
      if circuit.allows(s) { s.is_on(reaches[place]) == (s.number(bits[place..]) > 0) }
    } by {
      one_below(s, bits, place)
    }
  }

  reaches
}

// Divides a number that's less than twice the divisor. `sticks_out` says whether the divisor has
// bits past the window's end.
fn divide_once(
  edit circuit: Circuit,
  edit window: [Wire],
  divisor: [Wire],
  sticks_out: Wire,
) -> Wire {
  proved require every s: State {
    if circuit.allows(s) {
      s.is_on(sticks_out) == (s.number(divisor) >= pow2(window.size))
    }
  }

  claim circuit.extends(old circuit)
  claim every s: State {
    if circuit.allows(s) and s.number(old window) < 2 * s.number(divisor) {
      is_reduced(s.number(old window), s.number(divisor), s.is_on(result), s.number(window))
    }
  }

  fits = subtract_if_it_fits(edit circuit, edit window, divisor, sticks_out.inverted())

  // What's left is less than the divisor, so it has no more planes.
  if window.size == divisor.size + 1 { window[divisor.size] = off }

  fits
}

// Where it's allowed, subtracts the amount from the window if it's no larger, and returns whether
// it did. It ignores any bits of the amount that are past the window's end.
fn subtract_if_it_fits(
  edit circuit: Circuit,
  edit window: [Wire],
  amount: [Wire],
  is_allowed: Wire,
) -> Wire {
  claim circuit.extends(old circuit)
  claim every s: State {
    if circuit.allows(s) and s.is_on(is_allowed) == (s.number(amount) < pow2(window.size)) {
      is_reduced(s.number(old window), s.number(amount), s.is_on(result), s.number(window))
    }
  } by {
    if s.number(amount) <= s.number(old window) {
      binary.fits(s.number(old window) - s.number(amount), window.size)
    }
  }

  var less = copy window
  has_enough = numbers.subtract_from(edit circuit, edit less, amount)

  // An adder's carry stays in the machine's registers, where the choices below need it.
  (_, fits) = circuit.add_bits(is_allowed, off, has_enough)
  numbers.replace_where(edit circuit, fits, edit window, less)
  fits
}

// Rounds down. The answer means nothing where the number is negative.
pub fn square_root(edit circuit: Circuit, number: Number, width: Size) -> List<Wire> {
  claim circuit.extends(old circuit) and result.size == width
  claim every s: State {
    if circuit.allows(s) and number.is_in_range(s) and number.value(s) >= 0 {
      s.spells(result, root_of(number.value(s)))
    }
  }

  bits = numbers.widened(edit circuit, number, numbers.bit_width(max(number.range.high, 0)))
  root = unsigned_root(edit circuit, bits)
  prove every s: State {
    if circuit.allows(s) and number.is_in_range(s) and number.value(s) >= 0 {
      s.number(root) == root_of(number.value(s))
    }
  }

  numbers.resized(root, width)
}

// Finds a square root one bit at a time.
//
// Setting bit b of the root r adds (2r + 2^b) * 2^b to its square. `trial` holds 2r, so with bit b
// set it's the first of those factors.
fn unsigned_root(edit circuit: Circuit, bits: [Wire]) -> List<Wire> {
  claim circuit.extends(old circuit)
  claim every s: State {
    if circuit.allows(s) { is_root(s.number(result), s.number(bits)) }
  }

  var rest = copy bits, trial = List.filled(bits.size.ceil_div(2) + 1, off)
  for bit in reverse 0..trial.size - 1 {
    invariant every s: State {
      if circuit.allows(s) {
        is_rooted(s.number(bits), s.number(trial[bit + 1..]), s.number(rest), bit)
      }
    }

    spec (earlier, found) = (rest, trial[bit + 2..])
    trial[bit] = on
    trial[bit + 1] = off
    prove every s: State { s.number(trial[bit..]) == 4 * s.number(found) + 1 } by {
      one_below(s, trial, bit)
      one_below(s, trial, bit + 1)
    }

    end = min(bit + trial.size + 1, rest.size)
    trial[bit + 1] = subtract_if_it_fits(edit circuit, edit rest[2 * bit..end], trial[bit..], on)
    prove every s: State {
      if circuit.allows(s) {
        is_rooted(s.number(bits), s.number(trial[bit + 1..]), s.number(rest), bit)
      }
    } by {
      one_below(s, trial, bit + 1)
      root_step(s, s.number(bits), found, earlier, rest, bit, s.is_on(trial[bit + 1]))
    }
  }

  trial[1..]
}
