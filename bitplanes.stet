// Exact arithmetic on long arrays of narrow integers, which are stored in bit planes.

pub module

part arithmetic, comparisons, sums

import ./carry_save
import ./circuits
import ./errors
import ./integers
import ./ranges
import ./rows { Row }
import ./tiles { Scratch, Tiles }
import ./transpose

pub type PlaneCount = ranges.PlaneCount

pub type Error = errors.Error
pub type Range = ranges.Range
pub type Width = ranges.Width

// The types that can be packed and unpacked: u8, u16, u32, u64, i8, i16, i32 and Int.
pub trait Integer = integers.Integer

// An array of integers that all lie in `range`. It never changes, and its copies share their
// planes, which hold each value's distance above the range's low end.
pub type Planes { pub readonly range: Range, offsets: Tiles }
  where offsets.plane_count == range.plane_count()

// Packs values into planes. The range runs from the least of them to the greatest.
pub fn Planes.pack<T: Integer>(values: [T]) -> Planes {
  (low, high) = transpose.extremes(values) else return Planes.filled(0, 0)
  range = Range(low.widen(), high.widen()) catch _ { panic("every integer type fits in a word") }
  Planes { range, offsets: transpose.pack(values, low, range.plane_count()) }
}

// The same value at every position. It takes no planes, so it's the way to use a constant.
pub fn Planes.filled(size: Size, value: Int) -> Planes {
  Planes.build(size, Range.only(value), (_, edit _, edit _) => {})
}

// Has fill write each tile, as distances above the range's low end.
inline fn Planes.build(
  size: Size,
  range: Range,
  fill: pure fn(Size, edit [Row], edit Scratch),
) -> Planes {
  Planes { range, offsets: Tiles.build(size, range.plane_count(), fill) }
}

pub fn Planes.size(self) -> Size { @offsets.size }

pub fn Planes.plane_count(self) -> PlaneCount { @offsets.plane_count }

// One value, or none if there's no such position. To read many, `to_list` is far faster.
pub fn Planes.get(self, position: Int) -> i128? {
  if 0 <= position < @size() { @range.low + @offsets.number_at(position) } else { none }
}

// Unpacks all the values, as in `to_list<u8>()`. It fails if one of them doesn't fit a T.
pub fn Planes.to_list<T: Integer>(self) -> List<T> fails Error {
  low = T.narrow(@range.low) else fail :out_of_range(@range.low)
  if T.narrow(@range.high) is none { fail :out_of_range(@range.high) }
  transpose.unpack(@offsets, low)
}

fn common_size(a: Size, b: Size) -> Size fails Error {
  if a != b { fail :sizes_differ(a, b) }
  a
}
