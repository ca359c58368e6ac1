// Finds the least and the greatest of the unsigned numbers in a bundle.

import ./bundles { Bundle }
import ./machine { Output, Row, row_words, tile_size }

// This divides the size of every batch.
const sample_size = 8 * tile_size

// It's none if there are no positions.
pub fn of_all(numbers: Bundle) -> (u64, u64)? {
  if numbers.size == 0 { return none }
  if numbers.wires.is_empty() { return (0, 0) }

  program = numbers.program()
  batches = bundles.map_batches(numbers.size, (start, end) => {
    of_planes(numbers.rows_of(program, start, end), end - start)
  })

  (try batches.map(ends => ends.0).min(), try batches.map(ends => ends.1).max())
}

// The extremes of the first positions, if some in the middle have the same ones. It's none for a
// bundle that's so small that measuring it all is as quick.
pub fn guess(numbers: Bundle) -> (u64, u64)? {
  if numbers.size < 8 * sample_size or numbers.wires.is_empty() { return none }

  program = numbers.program()
  middle = numbers.size / sample_size / 2 * sample_size
  first = of_planes(numbers.rows_of(program, 0, sample_size), sample_size)
  second = of_planes(numbers.rows_of(program, middle, middle + sample_size), sample_size)
  if first == second { first } else { none }
}

simd fn of_planes(planes: [Output], size: Size) -> (u64, u64) {
  // The least number is the one whose opposite is the greatest.
  var greatest: u64 = 0, greatest_opposite: u64 = 0
  for tile in 0..size.ceil_div(tile_size) {
    var present = [u64.max_value(); row_words]
    machine.keep_first(edit present, size - tile * tile_size)
    greatest = raised(greatest, planes, tile, present, 0)
    greatest_opposite = raised(greatest_opposite, planes, tile, present, u64.max_value())
  }

  (~greatest_opposite & (u64.max_value() >> (64 - planes.size)), greatest)
}

// The greater of `best` and the tile's greatest number, once its bits are flipped by `flip`. From
// the top plane down, it narrows the positions that could still be the greatest.
inline fn raised(best: u64, planes: [Output], tile: Size, present: Row, flip: u64) -> u64 {
  var candidates = present, found: u64 = 0
  for place, plane in reverse planes {
    row = plane.rows[tile]
    var merged: u64 = 0
    for at in 0..row_words { merged |= candidates[at] & (row[at] ^ flip) }
    if merged != 0 {
      for at in 0..row_words { candidates[at] &= row[at] ^ flip }
      found |= u64(1) << place
    } else if (found >> place) < (best >> place) {
      return best
    }
  }

  max(best, found)
}
