// Why counting a word at a time, and clearing the padding, count each position once.

part of machine

spec fn row_ones(words: [u64]) -> Int { words.sum(word => word.count_ones()) }

spec fn ones_in(rows: [Row]) -> Int { rows.sum(row => row_ones(row)) }

proof fn counts_word(rows: [Row], tile: Int, at: Int, place: Int) {
  start = tile * tile_size + at * 64

  require 0 <= tile < rows.size, 0 <= at < row_words, 0 <= place < 64
  decreases 64 - place

  claim ones_before(rows, start + 64)
    == ones_before(rows, start + place) + (rows[tile][at] >> place).count_ones()

  word = rows[tile][at]
  prove rows_have(rows, start + place) == has_bit(word, place)

  if place < 63 { counts_word(rows, tile, at, place + 1) }
}

proof fn counts_row(rows: [Row], tile: Int, end: Int) {
  require 0 <= tile < rows.size, 0 <= end <= row_words
  decreases end
  claim ones_before(rows, tile * tile_size + end * 64)
    == ones_before(rows, tile * tile_size) + row_ones(rows[tile][..end])

  if end > 0 {
    counts_row(rows, tile, end - 1)
    counts_word(rows, tile, end - 1, 0)
  }
}

proof fn counts_rows(rows: [Row], end: Int) {
  require 0 <= end <= rows.size
  decreases end
  claim ones_before(rows, end * tile_size) == ones_in(rows[..end])

  if end > 0 {
    counts_rows(rows, end - 1)
    counts_row(rows, end - 1, row_words)
  }
}

proof fn counts_no_zeros(rows: [Row], start: Int, end: Int) {
  require 0 <= start <= end, every position in start..end { not rows_have(rows, position) }
  decreases end
  claim ones_before(rows, end) == ones_before(rows, start)

  if end > start { counts_no_zeros(rows, start, end - 1) }
}

proof fn padding_is_cleared(before: [Row], after: [Row], size: Size) {
  (whole, extra) = (size / tile_size, size % tile_size)

  require before.size == size.ceil_div(tile_size),
    after.size == before.size,
    after[..whole] == before[..whole]
  require extra == 0 or every at in 0..tile_size {
    row_has(after[whole], at) == (at < extra and row_has(before[whole], at))
  }

  claim every position in 0..after.size * tile_size {
    rows_have(after, position) == (position < size and rows_have(before, position))
  }

  claim ones_before(after, size)
    == ones_in(before)
      + if extra > 0 { row_ones(after[whole]) - row_ones(before[whole]) } else { 0 }

  counts_rows(after, after.size)
  counts_no_zeros(after, size, after.size * tile_size)
}
