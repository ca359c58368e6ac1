// Comparisons, and the masks that they give.

part of bitplanes

// A yes or a no for each position.
pub type Mask { bits: Tiles } where bits.plane_count == 1

inline fn Mask.build(size: Size, row: pure fn(Size, edit Scratch) -> Row) -> Mask {
  bits =
    Tiles.build(size, 1, (index, edit out, edit scratch) => { out[0] = row(index, edit scratch) })
  Mask { bits }
}

fn Mask.row(self, index: Size) -> Row { @bits.tile(index)[0] }

pub fn Planes.less_than(self, other: Planes) -> Mask fails Error {
  compare(self, other, (a, b) => circuits.below(a, b))
}

pub fn Planes.at_least(self, other: Planes) -> Mask fails Error {
  compare(self, other, (a, b) => rows.inverted(circuits.below(a, b)))
}

pub fn Planes.greater_than(self, other: Planes) -> Mask fails Error {
  compare(self, other, (a, b) => circuits.below(b, a))
}

pub fn Planes.at_most(self, other: Planes) -> Mask fails Error {
  compare(self, other, (a, b) => rows.inverted(circuits.below(b, a)))
}

pub fn Planes.equal_to(self, other: Planes) -> Mask fails Error {
  compare(self, other, (a, b) => rows.inverted(circuits.unequal(a, b)))
}

inline fn compare(a: Planes, b: Planes, holds: pure fn([Row], [Row]) -> Row) -> Mask fails Error {
  size = common_size(a.size(), b.size())
  low = min(a.range.low, b.range.low)
  plane_count = match u64.of(max(a.range.high, b.range.high) - low) {
    some(span) => span.bit_width()
    none => 65
  }

  Mask.build(size, (index, edit scratch) => {
    with_aligned_tiles(a, b, index, edit scratch.work[..plane_count], holds)
  })
}

// Calls f with one tile of each array, both measured from the lower of their low ends. The tile
// that has to move goes in the buffer.
inline fn with_aligned_tiles<R: Plain>(
  a: Planes,
  b: Planes,
  index: Size,
  edit buffer: [Row],
  f: fn([Row], [Row]) -> R,
) -> R {
  a_tile = a.offsets.tile(index)
  b_tile = b.offsets.tile(index)
  gap = a.range.low - b.range.low
  if gap > 0 {
    circuits.add_to_constant(gap, a_tile, rows.zeros, edit buffer)
    f(buffer, b_tile)
  } else if gap < 0 {
    circuits.add_to_constant(-gap, b_tile, rows.zeros, edit buffer)
    f(a_tile, buffer)
  } else {
    f(a_tile, b_tile)
  }
}

pub fn Mask.size(self) -> Size { @bits.size }

// Whether a position is set, or none if there's no such position.
pub fn Mask.get(self, position: Int) -> Bool? {
  if 0 <= position < @size() { @bits.number_at(position) == 1 } else { none }
}

// How many positions are set.
pub fn Mask.count(self) -> Int { Int(@bits.total()) }

// Position p is bit p % 64 of word p / 64. The bits past the last position are clear.
pub fn Mask.words(self) -> List<u64> { List.filled_by(@size().ceil_div(64), at => @word(at)) }

fn Mask.word(self, at: Size) -> u64 { @bits.word(0, at) }

// The first position that's set.
pub fn Mask.first(self) -> Int? {
  for at in 0..@size().ceil_div(64) {
    if @word(at) != 0 { return at * 64 + @word(at).trailing_zeros() }
  }

  none
}

// The positions that are set, in order.
pub fn Mask.positions(self) -> List<Int> {
  var found = List<Int>()
  for at in 0..@size().ceil_div(64) {
    var left = @word(at)
    while left != 0 {
      decreases left

      found.push(at * 64 + left.trailing_zeros())
      left &= left - 1
    }
  }

  found
}

pub fn Mask.inverted(self) -> Mask {
  Mask.build(@size(), (index, edit _) => rows.inverted(@row(index)))
}

pub fn Mask.intersection(self, other: Mask) -> Mask fails Error {
  size = common_size(@size(), other.size())
  Mask.build(size, (index, edit _) => rows.both(@row(index), other.row(index)))
}

pub fn Mask.union(self, other: Mask) -> Mask fails Error {
  size = common_size(@size(), other.size())
  Mask.build(size, (index, edit _) => rows.either(@row(index), other.row(index)))
}

// An array with 1 where the mask is set and 0 elsewhere, which shares the mask's plane.
pub fn Mask.to_planes(self) -> Planes { Planes { range: Range.unsigned(1), offsets: @bits } }

// Takes each position from one array or the other. The range covers both of theirs.
pub fn Mask.select(self, if_set: Planes, if_clear: Planes) -> Planes fails Error {
  size = common_size(@size(), common_size(if_set.size(), if_clear.size()))
  range = if_set.range.union(if_clear.range)
  Planes.build(size, range, (index, edit out, edit scratch) => {
    with_aligned_tiles(if_set, if_clear, index, edit scratch.work[..out.size], (a, b) => {
      circuits.select(@row(index), a, b, edit out)
    })
  })
}
