// Finds the least and the greatest of the unsigned numbers in a bundle.

part proofs/bundle_extremes

import ./batches { batches_end, map_batches }
import ./bundles { Bundle }
import ./machine { Output, Program, Row, number_in, row_has, row_words, rows_have, tile_size }

const all_ones = u64.max_value()

// This divides the size of every batch.
const sample_size = 8 * tile_size

// Whether these are the least and the greatest of the numbers from one position up to another.
pub spec fn are_extremes(ends: (u64, u64), numbers: Bundle, start: Int, end: Int) -> Bool {
  (every position in start..end { ends.0 <= numbers.number(position) <= ends.1 })
    and (any position in start..end { numbers.number(position) == ends.0 })
    and any position in start..end { numbers.number(position) == ends.1 }
}

// It's none if there are no positions.
pub fn of_all(numbers: Bundle) -> (u64, u64)? {
  claim if result is some(ends) {
    are_extremes(ends, numbers, 0, numbers.size)
  } else {
    numbers.size == 0
  }

  if numbers.size == 0 { return none }
  if numbers.wires.is_empty() {
    prove numbers.number(0) == 0
    return (0, 0)
  }

  program = numbers.program()
  batches = map_batches(numbers.size, (start, end) => of_part(numbers, program, start, end))
  var ends = batches[0]
  for batch, (low, high) in batches {
    invariant are_extremes(ends, numbers, 0, batches_end(numbers.size, max(batch, 1)))

    prove are_extremes(
      (low, high),
      numbers,
      batches_end(numbers.size, batch),
      batches_end(numbers.size, batch + 1),
    )
    if low < ends.0 { ends.0 = low }
    if high > ends.1 { ends.1 = high }
  }

  ends
}

// The extremes of the first positions, if some in the middle have the same ones. It's none for a
// bundle that's so small that measuring it all is as quick.
pub fn guess(numbers: Bundle) -> (u64, u64)? {
  claim if result is some(ends) {
    every end in [ends.0, ends.1] {
      any position in 0..numbers.size { numbers.number(position) == end }
    }
  }

  if numbers.size < 8 * sample_size or numbers.wires.is_empty() { return none }

  program = numbers.program()
  middle = numbers.size / sample_size / 2 * sample_size
  first = of_part(numbers, program, 0, sample_size)
  second = of_part(numbers, program, middle, middle + sample_size)
  if first == second { first } else { none }
}

fn of_part(numbers: Bundle, program: Program, start: Size, end: Size) -> (u64, u64) {
  require start < end
  proved require numbers.is_program_for(numbers.wires, program)
  claim are_extremes(result, numbers, start, end)

  planes = numbers.rows_of(program, start, end)
  of_planes(planes, end - start)
}

simd fn of_planes(planes: [Output], size: Size) -> (u64, u64) {
  require size > 0, 0 < planes.size <= 64
  claim every at in 0..size { result.0 <= number_in(planes, at) <= result.1 }
  claim any at in 0..size { number_in(planes, at) == result.0 }
  claim any at in 0..size { number_in(planes, at) == result.1 }

  // The least number is the one whose opposite is the greatest.
  var greatest: u64 = 0, greatest_opposite: u64 = 0
  for tile in 0..size.ceil_div(tile_size) {
    invariant is_greatest(greatest, planes, 0, min(size, tile * tile_size))
    invariant is_greatest(greatest_opposite, planes, all_ones, min(size, tile * tile_size))

    count = min(size - tile * tile_size, tile_size)
    greatest = raised(greatest, planes, tile, count, 0)
    greatest_opposite = raised(greatest_opposite, planes, tile, count, all_ones)
  }

  proof has_extremes(planes, size, greatest, greatest_opposite)
  ((all_ones >> (64 - planes.size)) - greatest_opposite, greatest)
}

// The greater of `best` and the greatest of the tile's first `size` numbers, once their bits are
// flipped by `flip`. From the top plane down, it narrows the positions that could still be the
// greatest.
inline fn raised(best: u64, planes: [Output], tile: Size, size: Size, flip: u64) -> u64 {
  spec start = tile * tile_size

  require planes.size <= 64
  proved require 0 < size <= tile_size and (flip == 0 or flip == all_ones)
  proved require is_greatest(best, planes, flip, start)
  claim is_greatest(result, planes, flip, start + size)

  var candidates = [all_ones; row_words], found: u64 = 0
  machine.keep_first(edit candidates, size)
  proof all_lead(candidates, planes, flip, start, size)
  for place, plane in reverse planes {
    // The candidates are the positions whose bits so far are the greatest, and those are `found`.
    invariant are_leading(candidates, found, planes, flip, place, start, size)

    spec before = (candidates, found)
    is_set = narrow(edit candidates, plane.rows[tile], flip)
    found = 2 * found + u64(Int(is_set))
    proof still_lead(before.0, before.1, candidates, is_set, planes, flip, place, tile, size)
    if found < best >> place {
      proof cannot_win(candidates, found, best, planes, flip, place, start, size)
      return best
    }
  }

  max(best, found)
}

// Keeps only the candidates that the flipped row has, unless it has none, and says whether it did.
inline fn narrow(edit candidates: Row, row: Row, flip: u64) -> Bool {
  proved require flip == 0 or flip == all_ones
  claim is_narrowed(old candidates, candidates, row, flip, result)

  var merged: u64 = 0
  for at in 0..row_words {
    invariant (merged == 0) == every done in 0..at { candidates[done] & (row[done] ^ flip) == 0 }

    merged |= candidates[at] & (row[at] ^ flip)
  }

  if merged != 0 {
    for at in 0..row_words { candidates[at] &= row[at] ^ flip }
  }

  proof narrows_words(old candidates, candidates, row, flip, merged != 0)
  merged != 0
}
