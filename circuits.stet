// Arithmetic on one tile, as circuits of logic gates.
//
// A number is a slice of rows, lowest bit first. It's unsigned, and the planes past its end are
// zeros. A result is worked out modulo 2^out.size, so it's exact if the caller, who knows the
// ranges, gives it enough rows. No gate mixes one position with another.

import ./rows { Row, differ, full_add, spread, zeros }

inline fn plane_of(number: [Row], plane: Size) -> Row {
  if plane < number.size { number[plane] } else { zeros }
}

pub simd fn add(a: [Row], b: [Row], edit out: [Row]) {
  var carry = zeros
  for plane in 0..out.size {
    out[plane] = full_add(plane_of(a, plane), plane_of(b, plane), edit carry)
  }
}

// Works out constant - a where `negative` is set, and constant + a elsewhere.
pub simd fn add_to_constant(constant: i128, a: [Row], negative: Row, edit out: [Row]) {
  var carry = negative, bits = constant
  for plane in 0..out.size {
    out[plane] = full_add(spread(bits), differ(plane_of(a, plane), negative), edit carry)
    bits >>= 1
  }
}
