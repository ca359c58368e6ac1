// Turns planes back into ordinary integers, eight planes of 64 values at a time.
//
// `unpack` takes any type. The functions named `add_` build each value in its own type, a byte at a
// time, so they only take a type with no gaps. Any other is built as a u64, and then narrowed.

part proofs/unpacking

import parallel

import ../errors { Error }
import ../integers { Integer }
import ./batches { batch_size }
import ./bundles { Bundle }
import ./machine { Output, Program, Row, number_in, row_has, row_words, tile_size, zeros }

// Whether the value is low + distance. The sums of a type with no gaps aren't checked, so it's let
// off where no T is that large.
pub spec fn is_sum<T: Integer>(value: T, low: T, distance: Int) -> Bool {
  opaque

  value.widen() == low.widen() + distance
    or (not T.may_have_gaps and every high: T { low.widen() + distance > high.widen() })
}

// Whether this is low plus one of the distances, and doesn't fit a T.
pub spec fn is_misfit<T: Integer>(sum: i128, distances: Bundle, low: T) -> Bool {
  T.narrow(sum) is none
    and any position in 0..distances.size { sum == low.widen() + distances.number(position) }
}

// Adds low to each of the distances, for any type. It fails with the first sum that's in a gap.
pub fn unpack<T: Integer>(distances: Bundle, low: T) -> List<T> fails Error {
  require distances.wires.size <= 64
  claim if succeeds {
    result.size == distances.size
      and every position, value in result { is_sum(value, low, distances.number(position)) }
  }

  claim if fails { fails :out_of_range(sum) and is_misfit(sum, distances, low) }

  (program, step) = (distances.program(), batch_size(distances.size))

  // A list of zeros costs nothing until the cores write to it.
  var values = List.filled(distances.size, T.narrow(0) else low)
  var misfits = List<i128?>.filled(distances.size.ceil_div(step), none)
  parallel.each_index(misfits.size, batch => {
    invariant every done in 0..batch {
      if misfits[done] is some(sum) { is_misfit(sum, distances, low) }
    }

    invariant (any done in 0..batch { misfits[done] is not none })
      or every position, value in values {
        position >= batch * step or is_sum(value, low, distances.number(position))
      }

    misfits[batch] =
      unpack_batch(distances, program, batch * step, low, edit values.chunk_up_to(batch, step))
  })

  for misfit in misfits {
    if misfit is some(sum) { fail :out_of_range(sum) }
  }

  values
}

// It stops at the first sum that's in a gap, and returns that.
fn unpack_batch<T: Integer>(
  distances: Bundle,
  program: Program,
  start: Size,
  low: T,
  edit values: [T],
) -> i128? {
  require start + values.size <= distances.size
  proved require distances.is_program_for(distances.wires, program) and distances.wires.size <= 64
  claim if result is some(sum) {
    is_misfit(sum, distances, low)
  } else {
    every at, value in values { is_sum(value, low, distances.number(start + at)) }
  }

  if not T.may_have_gaps {
    add_batch(distances, program, start, low, edit values)
    return none
  }

  for at, word in batch_words(distances, program, start, values.size) {
    sum = low.widen() + word
    values[at] = T.narrow(sum) else return sum
  }

  none
}

fn batch_words(distances: Bundle, program: Program, start: Size, count: Size) -> List<u64> {
  proved require distances.is_program_for(distances.wires, program) and distances.wires.size <= 64
  claim result.size == count
  claim every at, word in result { word == distances.number(start + at) } by {
    prove distances.number(start + at) <= u64.max_value().widen() by {
      pow2_is_shift(distances.wires.size)
    }
  }

  var words = List.filled(count, u64(0))
  add_batch(distances, program, start, u64(0), edit words)
  words
}

// Adds low to each of the distances from `start` on.
fn add_batch<T: Integer>(
  distances: Bundle,
  program: Program,
  start: Size,
  low: T,
  edit values: [T],
) {
  proved require not T.may_have_gaps
  proved require distances.is_program_for(distances.wires, program) and distances.wires.size <= 64
  claim every at, value in values { is_sum(value, low, distances.number(start + at)) }

  // A few tiles at a time stay in the cache between the two stages.
  var first: Size = 0
  while first < values.size {
    end = min(first + 8 * tile_size, values.size)
    planes = distances.rows_of(program, start + first, start + end)
    add_planes(planes, low, edit values[first..end])
    first = end
  }
}

simd fn add_planes<T: Integer>(planes: [Output], low: T, edit values: [T]) {
  proved require not T.may_have_gaps and planes.size <= 64
  claim every position, value in values { is_sum(value, low, number_in(planes, position)) }

  var tile = List.filled(planes.size.round_up(8), zeros)
  for index in 0..values.size.ceil_div(tile_size) {
    for place, plane in planes { tile[place] = plane.rows[index] }

    (start, end) = (index * tile_size, min((index + 1) * tile_size, values.size))
    add_tile(tile, low, edit values[start..end])
    prove every position in start..end {
      column(tile, position - start) == number_in(planes, position)
    } by {
      is_tile_of(tile, planes, index, position - start)
    }
  }
}

inline fn add_tile<T: Integer>(tile: [Row], low: T, edit values: [T]) {
  proved require not T.may_have_gaps and tile.size <= 64
  claim every position, value in values { is_sum(value, low, column(tile, position)) }

  whole = values.size / 64 * 64
  add_words(tile, 0, low, edit values)
  if whole < values.size {
    var padded = [low; 64]
    add_words(tile, whole / 64, low, edit padded)
    values[whole..].copy_from(padded[..values.size - whole])
  }
}

// Reads a word of each row for every 64 values.
simd fn add_words<T: Integer>(tile: [Row], first_word: Size, low: T, edit values: [T]) {
  require first_word + values.size / 64 <= row_words
  proved require not T.may_have_gaps and tile.size <= 64
  claim every done in 0..values.size / 64 * 64 {
    is_sum(values[done], low, column(tile, 64 * first_word + done))
  }

  for at in 0..values.size / 64 {
    sums = add_group(tile, first_word + at, low)
    edit group = values.chunk(at, 64)
    for k in 0..64 { group[k] = sums[k] }
  }
}

inline fn add_group<T: Integer>(tile: [Row], word: Size, low: T) -> [T; 64] {
  require word < row_words
  proved require not T.may_have_gaps and tile.size <= 64
  claim every k in 0..64 { is_sum(result[k], low, column(tile, 64 * word + k)) }

  var sums = [low; 64]
  for byte in 0..tile.size.ceil_div(8) {
    invariant 8 * byte <= tile.size and every k in 0..64 {
      is_sum(sums[k], low, column(tile[..8 * byte], 64 * word + k))
    }

    first = 8 * byte
    bytes = unpack_byte(tile[first..first + 8], word)
    for k in 0..64 {
      invariant every done in 0..k {
        is_sum(sums[done], low, column(tile[..first + 8], 64 * word + done))
      }

      sum = sums[k].plus_byte(bytes[k], first)
      prove is_sum(sum, low, column(tile[..first + 8], 64 * word + k)) by {
        splits_column(tile, 64 * word + k, first, first + 8)
        pow2_is_shift(first)
      }

      sums[k] = sum
    }
  }

  sums
}

inline fn unpack_byte(eight: [Row], word: Size) -> [u8; 64] {
  require eight.size == 8, word < row_words
  claim every k in 0..64 { result[k] == column(eight, 64 * word + k) }

  var bytes = [u8(0); 64]
  for plane in 0..8 {
    invariant every k in 0..64 { bytes[k] == column(eight[..plane], 64 * word + k) }

    bit = u8(1) << plane
    mask = eight[plane][word]
    for k in 0..64 {
      invariant every done in 0..k { bytes[done] == column(eight[..plane + 1], 64 * word + done) }

      proof one_more_plane(bytes[k], eight, plane, word, k)
      bytes[k] |= if ((mask >> k) & 1) != 0 { bit } else { 0 }
    }
  }

  bytes
}
