// Exact arithmetic on long arrays of narrow integers, which are stored in bit planes.

pub module

part addends, arithmetic, comparisons, division, neighbors, stencils, sums, proofs/stencils

import ./binary { low_bits }
import ./bundles { Bundle, Draft }
import ./errors
import ./bundle_extremes
import ./gates { Circuit, State, Wire }
import ./grids
import ./integers
import ./list_extremes
import ./logic/numbers { Number }
import ./logic/products
import ./logic/quotients
import ./logic/sums { Sum }
import ./ranges
import ./packing
import ./unpacking
import ./words

pub type PlaneCount = ranges.PlaneCount

pub type Error = errors.Error
pub type Range = ranges.Range
pub type Width = ranges.Width

pub type Axis = grids.Axis
pub type Edge = grids.Edge
pub type Grid = grids.Grid
pub type Offset = grids.Offset

// The types that can be packed and unpacked: u8, u16, u32, u64, i8, i16, i32 and Int, and any
// ranged or distinct type over one of those, such as Size. Another type of your own has to prove
// the trait's claims, so an Int has to hold all its values, or else a u64.
pub trait Integer = integers.Integer

// An array of integers that all lie in `range`. It never changes, and its copies share their
// planes, which hold each value's lowest bits in two's complement.
pub type Planes { pub readonly range: Range, bits: Frozen<Bundle> }
  // It has just its range's count of planes.
  claim @bits.wires.size == @range.plane_count()
  // No value is ever outside the range.
  claim all_decode(@range, @bits.value)
  // It keeps no spare planes alive.
  claim @bits.is_lean()

spec fn all_decode(range: Range, bits: Bundle) -> Bool {
  every position in 0..bits.size {
    range.low <= range.value_of(bits.number(position)) <= range.high
  }
}

// The value at a position, for claims. It's what `get` and `to_list` return.
pub spec fn Planes.at(self, position: Int) -> Int { @range.value_of(@bits.number(position)) }

pub spec fn Planes.has_same_values(self, other: Planes) -> Bool {
  @size() == other.size() and every position in 0..@size() { @at(position) == other.at(position) }
}

pub spec fn Planes.lies_in(self, range: Range) -> Bool {
  every position in 0..@size() { range.low <= @at(position) <= range.high }
}

pub spec fn Planes.has_value(self, value: Int) -> Bool {
  any position in 0..@size() { @at(position) == value }
}

// Packs values into planes. The range runs from the least of them to the greatest.
pub fn Planes.pack<T: Integer>(values: [T]) -> Planes {
  claim result.size() == values.size
    and every position, value in values { result.at(position) == value.widen() }
  claim if values.is_empty() {
    result.range == Range.only(0)
  } else {
    result.has_value(result.range.low) and result.has_value(result.range.high)
  }

  (low, high) = list_extremes.of_all(values) else return Planes.filled(0, 0)
  range = Range(low.widen(), high.widen()) catch _ { panic("every integer type fits in a word") }
  bits = packing.pack(values, range.plane_count())

  Planes { range, bits: Frozen.of(bits) }
}

// The same value at every position. It takes no planes, so it's the way to use a constant.
pub fn Planes.filled(size: Size, value: Int) -> Planes {
  claim result.size() == size and result.range == Range.only(value)
  claim every position in 0..size { result.at(position) == value }

  Planes { range: Range.only(value), bits: Frozen.of(Draft.new(size).finished([])) }
}

// This array as a number in the draft's circuit.
fn Planes.number_in(self, edit draft: Draft) -> Number {
  claim draft.extends(old draft) and draft.size == @size() and result.range == @range
  claim every position: Size, s: State {
    if position < @size() and draft.is_at(position, s) {
      result.value(s) == @at(position) and result.is_in_range(s)
    }
  }

  Number { range: @range, bits: draft.include(@bits.value) }
}

// The wires that f builds on top of this array.
inline fn Planes.through(self, f: fn(edit Circuit, Number) -> List<Wire>) -> Bundle {
  var draft = Draft.new(@size())
  number = @number_in(edit draft)
  wires = f(edit draft.circuit, number)
  draft.finished(wires)
}

// The wires that f builds on top of two arrays of the same size.
inline fn through_both(
  a: Planes,
  b: Planes,
  f: fn(edit Circuit, Number, Number) -> List<Wire>,
) -> Bundle {
  var draft = Draft.new(a.size())
  x = a.number_in(edit draft)
  y = b.number_in(edit draft)
  wires = f(edit draft.circuit, x, y)
  draft.finished(wires)
}

fn Planes.of(range: Range, bits: Bundle) -> Planes {
  proved require bits.wires.size == range.plane_count() and all_decode(range, bits)
  claim result.range == range and result.bits.has_same_bits(bits)

  Planes { range, bits: Frozen.of(bits.settled()) }
}

// Planes that have the lowest bits of some values in their range give those values back.
proof fn has_values(range: Range, bits: Bundle, value_at: fn(Int) -> Int) {
  require every position in 0..bits.size { range.low <= value_at(position) <= range.high }
  require every position in 0..bits.size {
    bits.number(position) == low_bits(value_at(position), range.plane_count())
  }

  claim every position in 0..bits.size {
    range.value_of(bits.number(position)) == value_at(position)
  }

  claim all_decode(range, bits)
}

pub fn Planes.size(self) -> Size { @bits.size }

pub fn Planes.plane_count(self) -> PlaneCount {
  claim result == @bits.wires.size

  @range.plane_count()
}

// One value, or none if there's no such position. To read many, `to_list` is far faster.
pub fn Planes.get(self, position: Int) -> i128? {
  claim if result is some(value) {
    0 <= position < @size() and value == @at(position)
  } else {
    not (0 <= position < @size())
  }

  if 0 <= position < @size() { @range.decode(@bits.number_at(position)) } else { none }
}

// The lowest bits of each value's distance above a base. Those above the range's low end are whole,
// if they're given as many bits as the array has planes.
fn Planes.distances_above(self, base: i128, width: Size) -> Bundle {
  claim result.size == @size() and result.wires.size == width
  claim every position in 0..@size() {
    result.number(position) == low_bits(@at(position) - base, width)
  }

  claim if base == @range.low and width == @range.plane_count() {
    every position in 0..@size() { result.number(position) == @at(position) - base }
  } by {
    pow2_is_shift(width)
    prove every position in 0..@size() { result.number(position) == @at(position) - base } by {
      binary.fits(@at(position) - base, width)
    }
  }

  @through((edit circuit, number) => numbers.distance_above(edit circuit, number, base, width))
}

// Unpacks all the values, as in `to_list<u8>()`. It fails if one of them doesn't fit a T.
pub fn Planes.to_list<T: Integer>(self) -> List<T> fails Error {
  claim if succeeds {
    result.size == @size() and every position, value in result { value.widen() == @at(position) }
  }

  claim if fails {
    fails :out_of_range(value) and @has_value(value) and T.narrow(value) is none
  }

  if T.narrow(@range.low) is some(low) and T.narrow(@range.high) is some(high) {
    return @unpacked(low, high)
  }

  if @size() == 0 { return [] }

  // The values may fit, though the tracked range doesn't.
  tight = @tightened()
  least = T.narrow(tight.range.low) else fail :out_of_range(tight.range.low)
  greatest = T.narrow(tight.range.high) else fail :out_of_range(tight.range.high)
  tight.unpacked(least, greatest)
}

// Having both ends as a T shows that every value fits one, unless T may have gaps.
fn Planes.unpacked<T: Integer>(self, low: T, _high: T) -> List<T> fails Error {
  proved require low.widen() == @range.low and _high.widen() == @range.high
  claim if succeeds {
    result.size == @size() and every position, value in result { value.widen() == @at(position) }
  }

  claim if fails {
    fails :out_of_range(value) and @has_value(value) and T.narrow(value) is none
  }

  values = unpacking.unpack(@distances_above(@range.low, @plane_count()), low)
  prove every position, value in values { value.widen() == @at(position) } by {
    unfold unpacking.is_sum(value, low, @at(position) - @range.low)
  }

  values
}

// The same values, in the smallest range that has them all. A tracked range allows for the worst
// case, so it keeps growing in a loop unless it's measured again.
pub fn Planes.tightened(self) -> Planes {
  claim result.has_same_values(self)
  claim if @size() > 0 {
    @has_value(result.range.low) and @has_value(result.range.high)
  } else {
    result.range == Range.only(0)
  }

  stored = @stored()
  stored.moved_to(stored.measured_range() else Range.only(0))
}

// The same values in a range that you choose. It fails if one of them is outside it.
pub fn Planes.with_range(self, range: Range) -> Planes fails Error {
  claim succeeds == @lies_in(range)
  claim if fails {
    fails :out_of_range(value) and @has_value(value) and not (range.low <= value <= range.high)
  }

  claim if succeeds { result.range == range and result.has_same_values(self) }

  if range.has(@range.low) and range.has(@range.high) { return @moved_to(range) }

  stored = @stored()
  if not stored.is_within(range) and stored.measured_range() is some(measured) {
    fail :out_of_range(if range.has(measured.low) { measured.high } else { measured.low })
  }

  stored.moved_to(range)
}

// The same array, with its own planes. Some results are worked out again each time that they're
// read, so this saves time on one that will be read many times.
pub fn Planes.stored(self) -> Planes {
  claim result.range == @range and result.has_same_values(self)

  Planes { range: @range, bits: Frozen.of(@bits.stored()) }
}

// This reads only the highest planes if the range's ends are round numbers.
fn Planes.is_within(self, range: Range) -> Bool {
  claim result == @lies_in(range)

  outside = @through((edit circuit, number) => [numbers.is_outside(edit circuit, number, range)])
  prove every position in 0..@size() {
    outside.state_at(position).is_on(outside.wires[0]) != (range.low <= @at(position) <= range.high)
  }

  outside.counts()[0] == 0
}

// From the least value to the greatest, or none if the array is empty.
fn Planes.measured_range(self) -> Range? {
  claim if result is some(range) {
    @lies_in(range) and @has_value(range.low) and @has_value(range.high)
  } else {
    @size() == 0
  }

  distances = @distances_above(@range.low, @plane_count())

  // Narrow values tend to repeat, so a sample often has both extremes, and checking that is cheap.
  if bundle_extremes.guess(distances) is some(guess) and @is_within(@range_at(guess)) {
    return @range_at(guess)
  }

  @range_at(try bundle_extremes.of_all(distances))
}

fn Planes.range_at(self, distances: (u64, u64)) -> Range {
  Range(@range.low + distances.0, @range.low + distances.1) catch _ {
    panic("every value is inside the tracked range")
  }
}

fn Planes.moved_to(self, range: Range) -> Planes {
  proved require @lies_in(range)
  claim result.range == range and result.has_same_values(self)

  width = range.plane_count()
  bits = @through((edit circuit, number) => numbers.widened(edit circuit, number, width))
  proof has_values(range, bits, position => @at(position))
  Planes.of(range, bits)
}

fn common_size(a: Size, b: Size) -> Size fails Error {
  if a != b { fail :sizes_differ(a, b) }
  a
}
