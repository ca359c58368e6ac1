// A row is one plane of a tile: the same bit of 1,024 values, 64 to a word. Position p is bit
// p % 64 of word p / 64.

// This is two AVX-512 vectors or four of AVX2, so a few rows fit in the registers.
pub const row_words = 16
pub const tile_size = row_words * 64

pub type Row = [u64; row_words]

pub const zeros: Row = [0; row_words]

// Clears every position from `size` on.
pub fn keep_first(edit row: Row, size: Size) {
  for at, edit word in row {
    kept = size - at * 64
    if kept <= 0 { word = 0 } else if kept < 64 { word &= (u64(1) << kept) - 1 }
  }
}
