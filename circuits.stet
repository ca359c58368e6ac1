// Arithmetic on one tile, as circuits of logic gates.
//
// A number is a slice of rows, lowest bit first. It's unsigned, and the planes past its end are
// zeros. A result is worked out modulo 2^out.size, so it's exact if the caller, who knows the
// ranges, gives it enough rows. No gate mixes one position with another.

import ./rows {
  Row, borrows, both, choose, differ, either, full_add, is_clear, ones, spread, zeros,
}

inline fn plane_of(number: [Row], plane: Size) -> Row {
  if plane < number.size { number[plane] } else { zeros }
}

pub simd fn add(a: [Row], b: [Row], edit out: [Row]) {
  var carry = zeros
  for plane in 0..out.size {
    out[plane] = full_add(plane_of(a, plane), plane_of(b, plane), edit carry)
  }
}

// Works out constant - a where `negative` is set, and constant + a elsewhere.
pub simd fn add_to_constant(constant: i128, a: [Row], negative: Row, edit out: [Row]) {
  var carry = negative, bits = constant
  for plane in 0..out.size {
    out[plane] = full_add(spread(bits), differ(plane_of(a, plane), negative), edit carry)
    bits >>= 1
  }
}

// The positions at which a is less than b.
pub simd fn below(a: [Row], b: [Row]) -> Row {
  var borrow = zeros
  for plane in 0..max(a.size, b.size) {
    borrow = borrows(plane_of(a, plane), plane_of(b, plane), borrow)
  }

  borrow
}

// The positions at which a isn't b.
pub simd fn unequal(a: [Row], b: [Row]) -> Row {
  var found = zeros
  for plane in 0..max(a.size, b.size) {
    found = either(found, differ(plane_of(a, plane), plane_of(b, plane)))
  }

  found
}

pub simd fn select(mask: Row, if_set: [Row], if_clear: [Row], edit out: [Row]) {
  for plane in 0..out.size {
    out[plane] = choose(mask, plane_of(if_set, plane), plane_of(if_clear, plane))
  }
}

// The positions at which a is less than the constant.
inline fn below_constant(a: [Row], constant: i128) -> Row {
  var borrow = zeros, bits = constant
  for row in a {
    borrow = borrows(row, spread(bits), borrow)
    bits >>= 1
  }

  if bits > 0 { ones } else if bits < 0 { zeros } else { borrow }
}

// Works out the absolute value of low + offsets, and returns the positions where that is negative.
pub simd fn split_sign(low: i128, offsets: [Row], edit out: [Row]) -> Row {
  if low == 0 {
    for plane in 0..out.size { out[plane] = plane_of(offsets, plane) }
    return zeros
  }

  negative = below_constant(offsets, -low)
  var carry = copy negative, low_bits = low, negated_bits = -low
  for plane in 0..out.size {
    constant = choose(negative, spread(negated_bits), spread(low_bits))
    out[plane] = full_add(constant, differ(plane_of(offsets, plane), negative), edit carry)
    low_bits >>= 1
    negated_bits >>= 1
  }

  negative
}

// Long multiplication. It skips b's empty planes, which makes a round constant cheap.
pub simd fn multiply(a: [Row], b: [Row], edit out: [Row]) {
  for edit row in out { row = zeros }
  for shift in 0..min(b.size, out.size) {
    digit = b[shift]
    if is_clear(digit) { continue }

    edit window = out[shift..]
    var carry = zeros
    for plane in 0..min(a.size, window.size) {
      window[plane] = full_add(window[plane], both(a[plane], digit), edit carry)
    }

    if a.size < window.size { window[a.size] = carry }
  }
}
