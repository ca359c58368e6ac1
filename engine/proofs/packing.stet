// What a word, a row and a plane have of some values.

part of packing

// Whether a word has one bit of each of up to 64 values, from the one at `start` on.
spec fn is_word_of<T: Integer>(word: u64, values: [T], start: Int, place: Int) -> Bool {
  opaque

  every k in 0..64 {
    if 0 <= start + k < values.size { has_bit(word, k) == bit_at(values[start + k].widen(), place) }
  }
}

spec fn is_row_of<T: Integer>(row: Row, values: [T], place: Int) -> Bool {
  every at in 0..values.size.ceil_div(64) {
    at < row_words and is_word_of(row[at], values, 64 * at, place)
  }
}

spec fn are_rows_of<T: Integer>(rows: [Row], values: [T], place: Int) -> Bool {
  opaque

  every position in 0..min(values.size, rows.size * tile_size) {
    rows_have(rows, position) == bit_at(values[position].widen(), place)
  }
}

proof fn one_more_row<T: Integer>(rows: [Row], row: Row, values: [T], place: Int) {
  start = rows.size * tile_size
  end = min(values.size, start + tile_size)

  require start < values.size,
    are_rows_of(rows, values, place),
    is_row_of(row, values[start..end], place)

  claim are_rows_of(rows + [row], values, place)
}

proof fn byte_has_bit(value: i128, first: Int, plane: Int) {
  byte = u8.wrap(value >> first)

  require 0 <= first < 64, 0 <= plane < 8

  claim ((byte & (u8(1) << plane)) != 0) == bit_at(value, first + plane)

  prove ((byte & (u8(1) << plane)) != 0) == bit_at(byte, plane) by { masks_bit(byte, plane) }
  prove byte == low_bits(value >> first, 8)
  binary.shifts(value, first)
  binary.bit_of_low_bits(value >> first, 8, plane)
  binary.bit_of_high_bits(value, first, plane)
}

proof fn masks_bit(byte: u8, plane: Int) {
  require 0 <= plane < 8
  claim ((byte & (u8(1) << plane)) != 0) == bit_at(byte, plane)
}

spec fn are_packed<T: Integer>(outputs: [Output], values: [T], plane_count: Int) -> Bool {
  outputs.size == plane_count and are_kept(outputs) and every place, output in outputs {
    output.is_complete(values.size) and are_rows_of(output.rows, values, place)
  }
}

// Whether some words of each row have been written, and those before them are as they were.
spec fn has_words<T: Integer>(
  tile: [Row],
  before: [Row],
  values: [T],
  first_word: Int,
  count: Int,
) -> Bool {
  tile.size == before.size and every place, row in tile {
    every at in 0..min(first_word + count, row_words) {
      if at < first_word {
        row[at] == before[place][at]
      } else {
        is_word_of(row[at], values, 64 * (at - first_word), place)
      }
    }
  }
}

// Whether one word of the first few rows has been written, and the other words are as they were.
spec fn has_planes<T: Integer>(
  tile: [Row],
  before: [Row],
  group: [T],
  word: Int,
  count: Int,
) -> Bool {
  tile.size == before.size and every place, row in tile {
    every at in 0..row_words {
      if at == word {
        place >= count or is_word_of(row[at], group, 0, place)
      } else {
        row[at] == before[place][at]
      }
    }
  }
}
