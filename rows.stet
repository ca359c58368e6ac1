// A row is one plane of a tile: the same bit of 1,024 values, 64 to a word. Position p is bit
// p % 64 of word p / 64.

// This is two AVX-512 vectors or four of AVX2, so a few rows fit in the registers.
pub const row_words = 16
pub const tile_size = row_words * 64

pub type Row = [u64; row_words]

pub const zeros: Row = [0; row_words]
pub const ones: Row = [u64.max_value(); row_words]

type WordIndex = Int where 0 <= it < row_words

inline fn row_of(word: fn(WordIndex) -> u64) -> Row {
  var row = zeros
  for at in 0..row_words { row[at] = word(at) }
  row
}

// A row with the lowest bit of `bits` at every position.
pub inline fn spread(bits: i128) -> Row {
  word = 0 -% (u64.wrap(bits) & 1)
  row_of(_ => word)
}

pub inline fn is_clear(row: Row) -> Bool {
  var merged: u64 = 0
  for at in 0..row_words { merged |= row[at] }
  merged == 0
}

pub inline fn count_ones(row: Row) -> Int {
  var count = 0
  for at in 0..row_words { count += row[at].count_ones() }
  count
}

pub inline fn both(a: Row, b: Row) -> Row { row_of(at => a[at] & b[at]) }

pub inline fn either(a: Row, b: Row) -> Row { row_of(at => a[at] | b[at]) }

pub inline fn inverted(a: Row) -> Row { row_of(at => ~a[at]) }

pub inline fn differ(a: Row, b: Row) -> Row { row_of(at => a[at] ^ b[at]) }

pub inline fn choose(mask: Row, if_set: Row, if_clear: Row) -> Row {
  row_of(at => (mask[at] & if_set[at]) | (~mask[at] & if_clear[at]))
}

// Whether a - b - borrow has to borrow from the next plane.
pub inline fn borrows(a: Row, b: Row, borrow: Row) -> Row {
  row_of(at => majority(~a[at], b[at], borrow[at]))
}

// Adds three bits at each position. It returns the low bit, and leaves the high one in `carry`.
pub inline fn full_add(a: Row, b: Row, edit carry: Row) -> Row {
  sum = row_of(at => a[at] ^ b[at] ^ carry[at])
  for at in 0..row_words { carry[at] = majority(a[at], b[at], carry[at]) }
  sum
}

inline fn majority(a: u64, b: u64, c: u64) -> u64 { (a & b) | ((a ^ b) & c) }

// Clears every position from `size` on.
pub fn keep_first(edit row: Row, size: Size) {
  for at, edit word in row {
    kept = size - at * 64
    if kept <= 0 { word = 0 } else if kept < 64 { word &= (u64(1) << kept) - 1 }
  }
}
