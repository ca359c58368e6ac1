// Why reading a byte at a time gives the number that a position has in the planes.

part of unpacking

// The unsigned number that has a bit in each row, lowest first.
spec fn column(tile: [Row], position: Int) -> Int {
  claim 0 <= result < pow2(tile.size)

  top = tile.size - 1
  if top < 0 { return 0 }
  column(tile[..top], position) + if row_has(tile[top], position) { pow2(top) } else { 0 }
}

proof fn splits_column(tile: [Row], position: Int, first: Int, end: Int) {
  require 0 <= first <= end <= tile.size
  decreases end
  claim column(tile[..end], position)
    == column(tile[..first], position) + column(tile[first..end], position) * pow2(first)

  if first < end {
    splits_column(tile, position, first, end - 1)
    pow2_of_sum(end - 1 - first, first)
  }
}

proof fn one_more_plane(byte: u8, eight: [Row], plane: Int, word: Int, k: Int) {
  require eight.size == 8, 0 <= plane < 8, 0 <= word < row_words, 0 <= k < 64
  require byte == column(eight[..plane], 64 * word + k)
  claim column(eight[..plane + 1], 64 * word + k)
    == byte | if ((eight[plane][word] >> k) & 1) != 0 { u8(1) << plane } else { 0 }

  pow2_is_shift(plane)
}

proof fn is_tile_of(tile: [Row], planes: [Output], index: Int, at: Int) {
  require index >= 0, 0 <= at < tile_size, planes.size <= tile.size
  require every place, row in tile {
    if place < planes.size { planes[place].rows.get(index) == row } else { row == zeros }
  }

  decreases tile.size
  claim column(tile, at) == number_in(planes, index * tile_size + at)

  top = tile.size - 1
  if top >= planes.size {
    is_tile_of(tile[..top], planes, index, at)
  } else if top >= 0 {
    is_tile_of(tile[..top], planes[..top], index, at)
  }
}
