// Arithmetic on one tile, as circuits of logic gates.
//
// A number is a slice of rows, lowest bit first. It's unsigned, and the planes past its end are
// zeros. A result is worked out modulo 2^out.size, so it's exact if the caller, who knows the
// ranges, gives it enough rows. No gate mixes one position with another.

import ./rows {
  Row, borrows, both, choose, differ, either, full_add, inverted, is_clear, ones, spread, zeros,
}

inline fn plane_of(number: [Row], plane: Size) -> Row {
  if plane < number.size { number[plane] } else { zeros }
}

pub simd fn add(a: [Row], b: [Row], edit out: [Row]) {
  var carry = zeros
  for plane in 0..out.size {
    out[plane] = full_add(plane_of(a, plane), plane_of(b, plane), edit carry)
  }
}

// Works out constant - a where `negative` is set, and constant + a elsewhere.
pub simd fn add_to_constant(constant: i128, a: [Row], negative: Row, edit out: [Row]) {
  var carry = negative, bits = constant
  for plane in 0..out.size {
    out[plane] = full_add(spread(bits), differ(plane_of(a, plane), negative), edit carry)
    bits >>= 1
  }
}

// The positions at which a is less than b.
pub simd fn below(a: [Row], b: [Row]) -> Row {
  var borrow = zeros
  for plane in 0..max(a.size, b.size) {
    borrow = borrows(plane_of(a, plane), plane_of(b, plane), borrow)
  }

  borrow
}

// The positions at which a isn't b.
pub simd fn unequal(a: [Row], b: [Row]) -> Row {
  var found = zeros
  for plane in 0..max(a.size, b.size) {
    found = either(found, differ(plane_of(a, plane), plane_of(b, plane)))
  }

  found
}

pub simd fn select(mask: Row, if_set: [Row], if_clear: [Row], edit out: [Row]) {
  for plane in 0..out.size {
    out[plane] = choose(mask, plane_of(if_set, plane), plane_of(if_clear, plane))
  }
}

// The positions at which a is less than the constant.
inline fn below_constant(a: [Row], constant: i128) -> Row {
  var borrow = zeros, bits = constant
  for row in a {
    borrow = borrows(row, spread(bits), borrow)
    bits >>= 1
  }

  if bits > 0 { ones } else if bits < 0 { zeros } else { borrow }
}

// Works out the absolute value of low + offsets, and returns the positions where that is negative.
pub simd fn split_sign(low: i128, offsets: [Row], edit out: [Row]) -> Row {
  if low == 0 {
    for plane in 0..out.size { out[plane] = plane_of(offsets, plane) }
    return zeros
  }

  negative = below_constant(offsets, -low)
  var carry = copy negative, low_bits = low, negated_bits = -low
  for plane in 0..out.size {
    constant = choose(negative, spread(negated_bits), spread(low_bits))
    out[plane] = full_add(constant, differ(plane_of(offsets, plane), negative), edit carry)
    low_bits >>= 1
    negated_bits >>= 1
  }

  negative
}

// Long multiplication. It skips b's empty planes, which makes a round constant cheap.
pub simd fn multiply(a: [Row], b: [Row], edit out: [Row]) {
  for edit row in out { row = zeros }
  for shift in 0..min(b.size, out.size) {
    digit = b[shift]
    if is_clear(digit) { continue }

    edit window = out[shift..]
    var carry = zeros
    for plane in 0..min(a.size, window.size) {
      window[plane] = full_add(window[plane], both(a[plane], digit), edit carry)
    }

    if a.size < window.size { window[a.size] = carry }
  }
}

// At each position that's allowed, subtracts `amount` from the window if it's no larger, and
// returns the positions where it did. It ignores any planes of `amount` that are past the window's
// end.
inline fn subtract_where_it_fits(edit window: [Row], amount: [Row], allowed: Row) -> Row {
  fits = both(allowed, inverted(below(window, amount.first_items(window.size))))
  var carry = ones
  for plane in 0..window.size {
    taken = both(plane_of(amount, plane), fits)
    window[plane] = full_add(window[plane], inverted(taken), edit carry)
  }

  fits
}

// Long division. `rest` starts as the dividend, and ends as the remainder. The quotient needs
// enough planes for its whole value. Both mean nothing at a position whose divisor is zero.
pub simd fn divide(edit rest: [Row], divisor: [Row], edit quotient: [Row]) {
  require quotient.size <= rest.size

  // Until a plane of the quotient is known, it marks where the shifted divisor would stick out past
  // the dividend. That lets each step work on just the planes that the two share.
  var too_long = zeros
  for plane in rest.size..divisor.size { too_long = either(too_long, divisor[plane]) }
  for shift in 0..quotient.size {
    quotient[shift] = too_long
    too_long = either(too_long, plane_of(divisor, rest.size - shift - 1))
  }

  for shift in reverse 0..quotient.size {
    // What's left is less than twice the shifted divisor, so it has at most one more plane.
    end = min(shift + divisor.size + 1, rest.size)
    allowed = inverted(quotient[shift])
    quotient[shift] = subtract_where_it_fits(edit rest[shift..end], divisor, allowed)
  }
}

// Finds a square root one bit at a time, and leaves it in `trial[1..]`. It uses up `rest`.
//
// Setting bit b of the root r adds (2r + 2^b) * 2^b to its square. `trial` holds 2r, so with bit b
// set it's the first of those factors.
pub simd fn square_root(edit rest: [Row], edit trial: [Row]) {
  require trial.size == rest.size.ceil_div(2) + 1

  for bit in reverse 0..trial.size - 1 {
    trial[bit] = ones
    trial[bit + 1] = zeros
    end = min(bit + trial.size + 1, rest.size)
    trial[bit + 1] = subtract_where_it_fits(edit rest[2 * bit..end], trial[bit..], ones)
  }
}

pub simd fn clear_where(mask: Row, edit number: [Row]) {
  if is_clear(mask) { return }
  for edit row in number { row = both(row, inverted(mask)) }
}
