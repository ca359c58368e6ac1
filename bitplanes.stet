// Exact arithmetic on long arrays of narrow integers, which are stored in bit planes.
//
// This file has the array's type, and what all its calls share. The other calls are in calls/.

pub module

part calls/lists, calls/tightening, calls/arithmetic, calls/division, calls/rounding
part calls/comparisons, calls/masks, calls/sums, calls/addends, calls/neighbors, calls/stencils
part proofs/stencils

import ./engine/bundle_extremes
import ./engine/bundles { Bundle, Draft }
import ./engine/gates { Circuit, State, Wire }
import ./engine/list_extremes
import ./engine/logic/numbers { Number }
import ./engine/logic/products
import ./engine/logic/quotients
import ./engine/logic/sums { Sum }
import ./engine/packing
import ./engine/unpacking
import ./engine/words
import ./errors
import ./grids
import ./integers
import ./ranges
import ./specs/binary { low_bits }

pub type PlaneCount = ranges.PlaneCount

pub type Error = errors.Error
pub type Range = ranges.Range
pub type Width = ranges.Width

pub type Axis = grids.Axis
pub type Edge = grids.Edge
pub type Grid = grids.Grid
pub type Offset = grids.Offset

// The types that can be packed and unpacked: u8, u16, u32, u64, i8, i16, i32 and Int, and any
// ranged or distinct type over one of those, such as Size. Another type of your own has to prove
// the trait's claims, so an Int has to hold all its values, or else a u64.
pub trait Integer = integers.Integer

// An array of integers that all lie in `range`. It never changes, and its copies share their
// planes, which hold each value's lowest bits in two's complement.
pub type Planes { pub readonly range: Range, bits: Frozen<Bundle> }
  // It has just its range's count of planes.
  claim @bits.wires.size == @range.plane_count()
  // No value is ever outside the range.
  claim all_decode(@range, @bits.value)
  // It keeps no spare planes alive.
  claim @bits.is_lean()

spec fn all_decode(range: Range, bits: Bundle) -> Bool {
  every position in 0..bits.size {
    range.low <= range.value_of(bits.number(position)) <= range.high
  }
}

// The value at a position, for claims. It's what `get` and `to_list` return.
pub spec fn Planes.at(self, position: Int) -> Int { @range.value_of(@bits.number(position)) }

pub spec fn Planes.has_same_values(self, other: Planes) -> Bool {
  @size() == other.size() and every position in 0..@size() { @at(position) == other.at(position) }
}

pub spec fn Planes.lies_in(self, range: Range) -> Bool {
  every position in 0..@size() { range.low <= @at(position) <= range.high }
}

pub spec fn Planes.has_value(self, value: Int) -> Bool {
  any position in 0..@size() { @at(position) == value }
}

// The same value at every position. It takes no planes, so it's the way to use a constant.
pub fn Planes.filled(size: Size, value: Int) -> Planes {
  claim result.size() == size and result.range == Range.only(value)
  claim every position in 0..size { result.at(position) == value }

  Planes { range: Range.only(value), bits: Frozen.of(Draft.new(size).finished([])) }
}

// This array as a number in the draft's circuit.
fn Planes.number_in(self, edit draft: Draft) -> Number {
  claim draft.extends(old draft) and draft.size == @size() and result.range == @range
  claim every position: Size, s: State {
    if position < @size() and draft.is_at(position, s) {
      result.value(s) == @at(position) and result.is_in_range(s)
    }
  }

  Number { range: @range, bits: draft.include(@bits.value) }
}

// The wires that f builds on top of this array.
inline fn Planes.through(self, f: fn(edit Circuit, Number) -> List<Wire>) -> Bundle {
  var draft = Draft.new(@size())
  number = @number_in(edit draft)
  wires = f(edit draft.circuit, number)
  draft.finished(wires)
}

// The wires that f builds on top of two arrays of the same size.
inline fn through_both(
  a: Planes,
  b: Planes,
  f: fn(edit Circuit, Number, Number) -> List<Wire>,
) -> Bundle {
  var draft = Draft.new(a.size())
  x = a.number_in(edit draft)
  y = b.number_in(edit draft)
  wires = f(edit draft.circuit, x, y)
  draft.finished(wires)
}

fn Planes.of(range: Range, bits: Bundle) -> Planes {
  proved require bits.wires.size == range.plane_count() and all_decode(range, bits)
  claim result.range == range and result.bits.has_same_bits(bits)

  Planes { range, bits: Frozen.of(bits.settled()) }
}

// Planes that have the lowest bits of some values in their range give those values back.
proof fn has_values(range: Range, bits: Bundle, value_at: fn(Int) -> Int) {
  require every position in 0..bits.size { range.low <= value_at(position) <= range.high }
  require every position in 0..bits.size {
    bits.number(position) == low_bits(value_at(position), range.plane_count())
  }

  claim every position in 0..bits.size {
    range.value_of(bits.number(position)) == value_at(position)
  }

  claim all_decode(range, bits)
}

pub fn Planes.size(self) -> Size { @bits.size }

pub fn Planes.plane_count(self) -> PlaneCount {
  claim result == @bits.wires.size

  @range.plane_count()
}

// One value, or none if there's no such position. To read many, `to_list` is far faster.
pub fn Planes.get(self, position: Int) -> i128? {
  claim if result is some(value) {
    0 <= position < @size() and value == @at(position)
  } else {
    not (0 <= position < @size())
  }

  if 0 <= position < @size() { @range.decode(@bits.number_at(position)) } else { none }
}

// The lowest bits of each value's distance above a base. Those above the range's low end are whole,
// if they're given as many bits as the array has planes.
fn Planes.distances_above(self, base: i128, width: Size) -> Bundle {
  claim result.size == @size() and result.wires.size == width
  claim every position in 0..@size() {
    result.number(position) == low_bits(@at(position) - base, width)
  }

  claim if base == @range.low and width == @range.plane_count() {
    every position in 0..@size() { result.number(position) == @at(position) - base }
  } by {
    pow2_is_shift(width)
    prove every position in 0..@size() { result.number(position) == @at(position) - base } by {
      binary.fits(@at(position) - base, width)
    }
  }

  @through((edit circuit, number) => numbers.distance_above(edit circuit, number, base, width))
}

// The same array, with its own planes. Some results are worked out again each time that they're
// read, so this saves time on one that will be read many times.
pub fn Planes.stored(self) -> Planes {
  claim result.range == @range and result.has_same_values(self)

  Planes { range: @range, bits: Frozen.of(@bits.stored()) }
}

fn common_size(a: Size, b: Size) -> Size fails Error {
  if a != b { fail :sizes_differ(a, b) }
  a
}
