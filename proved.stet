// Rules about several calls, which are stated in ordinary lists from end to end.

import ./bitplanes { Error, Grid, Offset, Planes }
import ./grids

// What's packed comes back, for each of the eight plain types.
pub fn u8_comes_back(values: [u8]) -> List<u8> fails Error {
  claim succeeds and result == values

  Planes.pack(values).to_list<u8>()
}

pub fn u16_comes_back(values: [u16]) -> List<u16> fails Error {
  claim succeeds and result == values

  Planes.pack(values).to_list<u16>()
}

pub fn u32_comes_back(values: [u32]) -> List<u32> fails Error {
  claim succeeds and result == values

  Planes.pack(values).to_list<u32>()
}

pub fn u64_comes_back(values: [u64]) -> List<u64> fails Error {
  claim succeeds and result == values

  Planes.pack(values).to_list<u64>()
}

pub fn i8_comes_back(values: [i8]) -> List<i8> fails Error {
  claim succeeds and result == values

  Planes.pack(values).to_list<i8>()
}

pub fn i16_comes_back(values: [i16]) -> List<i16> fails Error {
  claim succeeds and result == values

  Planes.pack(values).to_list<i16>()
}

pub fn i32_comes_back(values: [i32]) -> List<i32> fails Error {
  claim succeeds and result == values

  Planes.pack(values).to_list<i32>()
}

pub fn int_comes_back(values: [Int]) -> List<Int> fails Error {
  claim succeeds and result == values

  Planes.pack(values).to_list<Int>()
}

// The same goes for a ranged type, even one that has no zero and has gaps.
pub type Cell = Int where 0 <= it <= 31
pub type Odd = i16 where it % 2 != 0

pub fn cells_come_back(values: [Cell]) -> List<Cell> fails Error {
  claim succeeds and result == values

  Planes.pack(values).to_list<Cell>()
}

pub fn odds_come_back(values: [Odd]) -> List<Odd> fails Error {
  claim succeeds and result == values

  Planes.pack(values).to_list<Odd>()
}

// Unpacking fails only on a value that doesn't fit, and lets none through.
pub fn as_odds(values: [i16]) -> List<Odd> fails Error {
  claim succeeds == every value in values { value % 2 != 0 }

  Planes.pack(values).to_list<Odd>()
}

// The product of two 32-bit numbers is never refused, and never wraps.
pub fn products(xs: [u32], ys: [u32]) -> List<u64> fails Error {
  require xs.size == ys.size
  claim succeeds and result.size == xs.size and every at, x in xs { result[at] == x * ys[at] }

  (a, b) = (Planes.pack(xs), Planes.pack(ys))
  prove 0 <= a.range.low and a.range.high <= u32.max_value()
  prove 0 <= b.range.low and b.range.high <= u32.max_value()
  product = a.times(b)
  prove product.range.low >= 0
  product.to_list<u64>()
}

// A zero divisor never passes for a number, and never spoils another position.
pub fn quotient_at(xs: [i32], ys: [i32], at: Size) -> i128? fails Error {
  require xs.size == ys.size, at < xs.size
  claim succeeds
    and if ys[at] == 0 {
      result is none
    } else {
      result is some(quotient) and quotient == xs[at] / ys[at]
    }

  Planes.pack(xs).divided_by(Planes.pack(ys)).get(at)
}

// Rounding moves no value by more than one half, and a tie always goes to the even side. It never
// refuses a divisor but zero, and a value that divides exactly loses nothing.
pub fn nearest_quotient_at(xs: [i32], divisor: Int, at: Size) -> i128? fails Error {
  require at < xs.size
  claim succeeds == (divisor != 0)
  claim if succeeds {
    result is some(q)
      and (2 * q - 1) * divisor.abs() <= 2 * xs[at] * divisor.sign() <= (2 * q + 1) * divisor.abs()
      and (q % 2 == 0 or 2 * (q * divisor - xs[at]).abs() != divisor.abs())
      and (xs[at] % divisor != 0 or q * divisor == xs[at])
  }

  Planes.pack(xs).divided_to_nearest(divisor).get(at)
}

// A total has no padding in it, and loses no value.
pub fn total(values: [Int]) -> i128 {
  claim result == values.sum()

  array = Planes.pack(values)

  // Without this step, the proof takes a long search.
  prove every position in 0..values.size { array.at(position) == values[position] }
  array.total()
}

// A cell gets the value that its coordinates lead to, on any grid and with any wall.
pub fn neighbor_of(
  values: [Int],
  grid: Grid,
  x: Int,
  y: Int,
  z: Int,
  offset: Offset,
  wall: Int,
) -> i128? fails Error {
  claim if grid.fits(values.size) and grid.has_cell(x, y, z) {
    succeeds
      and result is some(value)
      and if grid.reach(x + offset.x, y + offset.y, z + offset.z) is some(position) {
        0 <= position < values.size and value == values[position]
      } else {
        value == wall
      }
  }

  proof if grid.has_cell(x, y, z) { grids.by_coordinates(grid, x, y, z, offset) }
  proof grids.neighbors_are_inside(grid, offset)
  Planes.pack(values).neighbors(grid, offset, wall).get(x + grid.x.length * (y + grid.y.length * z))
}

// Looking along a row finds the wall or a cell of that row, and never one of another row or layer.
pub proof fn rows_do_not_leak(grid: Grid, x: Int, y: Int, z: Int, offset: Offset) {
  start = grid.x.length * (y + grid.y.length * z)

  require grid.has_cell(x, y, z), offset.y == 0, offset.z == 0

  claim if grid.neighbor(start + x, offset) is some(position) {
    start <= position < start + grid.x.length
  } else {
    grid.x.edge is :wall
  }
}
