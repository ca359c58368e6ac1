// Exact arithmetic on long arrays of narrow integers, which are stored in bit planes.

pub module

part arithmetic, comparisons, division, sums

import ./bundles { Bundle, Draft }
import ./errors
import ./extremes
import ./gates { Circuit, Wire }
import ./integers
import ./logic/numbers { Number }
import ./logic/products
import ./logic/quotients
import ./logic/sums { Sum }
import ./machine { row_words }
import ./ranges
import ./transpose

pub type PlaneCount = ranges.PlaneCount

pub type Error = errors.Error
pub type Range = ranges.Range
pub type Width = ranges.Width

// The types that can be packed and unpacked: u8, u16, u32, u64, i8, i16, i32 and Int.
pub trait Integer = integers.Integer

// An array of integers that all lie in `range`. It never changes, and its copies share their
// planes, which hold each value's lowest bits in two's complement.
pub type Planes { pub readonly range: Range, bits: Frozen<Bundle> }
  where bits.wires.size == range.plane_count()

// Packs values into planes. The range runs from the least of them to the greatest.
pub fn Planes.pack<T: Integer>(values: [T]) -> Planes {
  (low, high) = transpose.extremes(values) else return Planes.filled(0, 0)
  range = Range(low.widen(), high.widen()) catch _ { panic("every integer type fits in a word") }
  Planes { range, bits: Frozen.of(transpose.pack(values, range.plane_count())) }
}

// The same value at every position. It takes no planes, so it's the way to use a constant.
pub fn Planes.filled(size: Size, value: Int) -> Planes {
  Planes { range: Range.only(value), bits: Frozen.of(Draft.new(size).finished([])) }
}

// This array as a number in the draft's circuit.
fn Planes.number_in(self, edit draft: Draft) -> Number {
  Number { range: @range, bits: draft.include(@bits.value) }
}

// The wires that f builds on top of this array.
inline fn Planes.through(self, f: fn(edit Circuit, Number) -> List<Wire>) -> Bundle {
  var draft = Draft.new(@size())
  number = @number_in(edit draft)
  wires = f(edit draft.circuit, number)
  draft.finished(wires)
}

// The wires that f builds on top of two arrays of the same size.
inline fn through_both(
  a: Planes,
  b: Planes,
  f: fn(edit Circuit, Number, Number) -> List<Wire>,
) -> Bundle {
  var draft = Draft.new(a.size())
  x = a.number_in(edit draft)
  y = b.number_in(edit draft)
  wires = f(edit draft.circuit, x, y)
  draft.finished(wires)
}

fn Planes.of(range: Range, bits: Bundle) -> Planes {
  Planes { range, bits: Frozen.of(bits.settled()) }
}

pub fn Planes.size(self) -> Size { @bits.size }

pub fn Planes.plane_count(self) -> PlaneCount { @range.plane_count() }

// One value, or none if there's no such position. To read many, `to_list` is far faster.
pub fn Planes.get(self, position: Int) -> i128? {
  if 0 <= position < @size() { @range.decode(@bits.number_at(position)) } else { none }
}

// Each value's distance above the range's low end.
fn Planes.offsets(self) -> Bundle {
  @through((edit circuit, number) => numbers.offset(edit circuit, number))
}

// Unpacks all the values, as in `to_list<u8>()`. It fails if one of them doesn't fit a T.
pub fn Planes.to_list<T: Integer>(self) -> List<T> fails Error {
  if T.narrow(@range.low) is some(low) and T.narrow(@range.high) is not none {
    return transpose.unpack(@offsets(), low)
  }

  // The values may fit, though the tracked range doesn't.
  tight = @tightened()
  least = T.narrow(tight.range.low) else fail :out_of_range(tight.range.low)
  if T.narrow(tight.range.high) is none { fail :out_of_range(tight.range.high) }
  transpose.unpack(tight.offsets(), least)
}

// The same values, in the smallest range that has them all. A tracked range allows for the worst
// case, so it keeps growing in a loop unless it's measured again.
pub fn Planes.tightened(self) -> Planes {
  stored = @stored()
  stored.moved_to(stored.measured_range() else Range.only(0))
}

// The same values in a range that you choose. It fails if one of them is outside it.
pub fn Planes.with_range(self, range: Range) -> Planes fails Error {
  if range.has(@range.low) and range.has(@range.high) { return @moved_to(range) }

  stored = @stored()
  if not stored.is_within(range) and stored.measured_range() is some(measured) {
    fail :out_of_range(if range.has(measured.low) { measured.high } else { measured.low })
  }

  stored.moved_to(range)
}

// The same array, with its own planes. Some results are worked out again each time that they're
// read, so this saves time on one that will be read many times.
pub fn Planes.stored(self) -> Planes { Planes { range: @range, bits: Frozen.of(@bits.stored()) } }

// This reads only the highest planes if the range's ends are round numbers.
fn Planes.is_within(self, range: Range) -> Bool {
  @through((edit circuit, number) => [numbers.is_outside(edit circuit, number, range)]).counts()[0]
    == 0
}

// From the least value to the greatest, or none if the array is empty.
fn Planes.measured_range(self) -> Range? {
  offsets = @offsets()

  // Narrow values tend to repeat, so a sample often has both extremes, and checking that is cheap.
  if extremes.guess(offsets) is some(guess) and @is_within(@range_at(guess)) {
    return @range_at(guess)
  }

  @range_at(try extremes.of_all(offsets))
}

fn Planes.range_at(self, offsets: (u64, u64)) -> Range {
  Range(@range.low + offsets.0, @range.low + offsets.1) catch _ {
    panic("every value is inside the tracked range")
  }
}

// The new range has to have all the values.
fn Planes.moved_to(self, range: Range) -> Planes {
  width = range.plane_count()
  Planes.of(range, @through((edit circuit, number) => numbers.widened(edit circuit, number, width)))
}

fn common_size(a: Size, b: Size) -> Size fails Error {
  if a != b { fail :sizes_differ(a, b) }
  a
}
