// Rules about several calls, which are stated in ordinary lists from end to end.

import ./bitplanes { Error, Planes }

// What's packed comes back, for each type that can be.
pub fn u8_comes_back(values: [u8]) -> List<u8> fails Error {
  claim succeeds and result == values

  Planes.pack(values).to_list<u8>()
}

pub fn u16_comes_back(values: [u16]) -> List<u16> fails Error {
  claim succeeds and result == values

  Planes.pack(values).to_list<u16>()
}

pub fn u32_comes_back(values: [u32]) -> List<u32> fails Error {
  claim succeeds and result == values

  Planes.pack(values).to_list<u32>()
}

pub fn u64_comes_back(values: [u64]) -> List<u64> fails Error {
  claim succeeds and result == values

  Planes.pack(values).to_list<u64>()
}

pub fn i8_comes_back(values: [i8]) -> List<i8> fails Error {
  claim succeeds and result == values

  Planes.pack(values).to_list<i8>()
}

pub fn i16_comes_back(values: [i16]) -> List<i16> fails Error {
  claim succeeds and result == values

  Planes.pack(values).to_list<i16>()
}

pub fn i32_comes_back(values: [i32]) -> List<i32> fails Error {
  claim succeeds and result == values

  Planes.pack(values).to_list<i32>()
}

pub fn int_comes_back(values: [Int]) -> List<Int> fails Error {
  claim succeeds and result == values

  Planes.pack(values).to_list<Int>()
}

// The product of two 32-bit numbers is never refused, and never wraps.
pub fn products(xs: [u32], ys: [u32]) -> List<u64> fails Error {
  require xs.size == ys.size
  claim succeeds and result.size == xs.size and every at, x in xs { result[at] == x * ys[at] }

  (a, b) = (Planes.pack(xs), Planes.pack(ys))
  prove 0 <= a.range.low and a.range.high <= u32.max_value()
  prove 0 <= b.range.low and b.range.high <= u32.max_value()
  product = a.times(b)
  prove product.range.low >= 0
  product.to_list<u64>()
}

// A zero divisor never passes for a number, and never spoils another position.
pub fn quotient_at(xs: [i32], ys: [i32], at: Size) -> i128? fails Error {
  require xs.size == ys.size, at < xs.size
  claim succeeds
    and if ys[at] == 0 {
      result is none
    } else {
      result is some(quotient) and quotient == xs[at] / ys[at]
    }

  Planes.pack(xs).divided_by(Planes.pack(ys)).get(at)
}

// A total has no padding in it, and loses no value.
pub fn total(values: [Int]) -> i128 {
  claim result == values.sum()

  array = Planes.pack(values)

  // Without this step, the proof takes a long search.
  prove every position in 0..values.size { array.at(position) == values[position] }
  array.total()
}
