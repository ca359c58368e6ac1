// Turns planes back into ordinary integers, eight planes of 64 values at a time.

part proofs/unpacking

import parallel

import ./bundles { Bundle }
import ./errors { Error }
import ./integers { Integer }
import ./machine { Output, Row, number_in, row_has, row_words, tile_size, zeros }

// Whether the value is low + offset, if any T is that large. It says nothing of a type with gaps.
pub spec fn is_sum<T: Integer>(value: T, low: T, offset: Int) -> Bool {
  opaque

  T.may_have_gaps or every high: T {
    low.widen() + offset > high.widen() or value.widen() == low.widen() + offset
  }
}

// Adds low to each of the offsets. The sums have to fit a T, which has no gaps.
pub fn unpack<T: Integer>(offsets: Bundle, low: T) -> List<T> {
  require offsets.wires.size <= 64
  claim result.size == offsets.size
  claim every position, value in result { is_sum(value, low, offsets.number(position)) }

  program = offsets.program()
  var values = blank(offsets.size, low)
  values.parallel_chunks(bundles.batch_size(offsets.size), (start, edit batch) => {
    invariant every position, value in values {
      position >= start or is_sum(value, low, offsets.number(position))
    }

    unpack_batch(offsets, program, start, low, edit batch)

    // Without this step, the proof takes a long search for each type.
    prove every position in start..start + batch.size {
      is_sum(batch[position - start], low, offsets.number(position))
    }
  })

  values
}

// Whether this is low plus one of the offsets, and doesn't fit a T.
pub spec fn is_misfit<T: Integer>(sum: i128, offsets: Bundle, low: T) -> Bool {
  T.narrow(sum) is none
    and any position in 0..offsets.size { sum == low.widen() + offsets.number(position) }
}

// Adds low to each of the offsets, for any type. It fails with the first sum that doesn't fit.
pub fn unpack_checked<T: Integer>(offsets: Bundle, low: T) -> List<T> fails Error {
  require offsets.wires.size <= 64
  claim if succeeds {
    result.size == offsets.size and every position, value in result {
      value.widen() == low.widen() + offsets.number(position)
    }
  }

  claim if fails { fails :out_of_range(sum) and is_misfit(sum, offsets, low) }

  (program, step) = (offsets.program(), bundles.batch_size(offsets.size))
  var values = blank(offsets.size, low)
  var misfits = List<i128?>.filled(offsets.size.ceil_div(step), none)
  parallel.each_index(misfits.size, batch => {
    invariant every done in 0..batch {
      if misfits[done] is some(sum) { is_misfit(sum, offsets, low) }
    }

    invariant (any done in 0..batch { misfits[done] is not none })
      or every position, value in values {
        position >= batch * step or value.widen() == low.widen() + offsets.number(position)
      }

    misfits[batch] =
      narrow_batch(offsets, program, batch * step, low, edit values.chunk_up_to(batch, step))
  })

  for misfit in misfits {
    if misfit is some(sum) { fail :out_of_range(sum) }
  }

  values
}

// It stops at the first sum that doesn't fit, and returns that.
fn narrow_batch<T: Integer>(
  offsets: Bundle,
  program: machine.Program,
  start: Size,
  low: T,
  edit values: [T],
) -> i128? {
  require start + values.size <= offsets.size
  proved require offsets.is_program_for(offsets.wires, program) and offsets.wires.size <= 64
  claim if result is some(sum) {
    is_misfit(sum, offsets, low)
  } else {
    every at, value in values { value.widen() == low.widen() + offsets.number(start + at) }
  }

  for at, word in batch_words(offsets, program, start, values.size) {
    sum = low.widen() + word
    values[at] = T.narrow(sum) else return sum
  }

  none
}

fn batch_words(offsets: Bundle, program: machine.Program, start: Size, count: Size) -> List<u64> {
  proved require offsets.is_program_for(offsets.wires, program) and offsets.wires.size <= 64
  claim result.size == count
  claim every at, word in result { word == offsets.number(start + at) } by {
    prove offsets.number(start + at) <= u64.max_value().widen() by {
      pow2_is_shift(offsets.wires.size)
    }
  }

  var words = List.filled(count, u64(0))
  unpack_batch(offsets, program, start, u64(0), edit words)
  words
}

// A list of zeros costs nothing until the cores write to it.
inline fn blank<T: Integer>(size: Size, otherwise: T) -> List<T> {
  List.filled(size, T.narrow(0) else otherwise)
}

fn unpack_batch<T: Integer>(
  offsets: Bundle,
  program: machine.Program,
  start: Size,
  low: T,
  edit values: [T],
) {
  proved require offsets.is_program_for(offsets.wires, program) and offsets.wires.size <= 64
  claim every at, value in values { is_sum(value, low, offsets.number(start + at)) }

  // A few tiles at a time stay in the cache between the two stages.
  var first: Size = 0
  while first < values.size {
    end = min(first + 8 * tile_size, values.size)
    planes = offsets.rows_of(program, start + first, start + end)
    unpack_planes(planes, low, edit values[first..end])
    first = end
  }
}

simd fn unpack_planes<T: Integer>(planes: [Output], low: T, edit values: [T]) {
  proved require planes.size <= 64
  claim every position, value in values { is_sum(value, low, number_in(planes, position)) }

  var tile = List.filled(planes.size.round_up(8), zeros)
  for index in 0..values.size.ceil_div(tile_size) {
    for place, plane in planes { tile[place] = plane.rows[index] }

    (start, end) = (index * tile_size, min((index + 1) * tile_size, values.size))
    unpack_tile(tile, low, edit values[start..end])
    prove every position in start..end {
      column(tile, position - start) == number_in(planes, position)
    } by {
      is_tile_of(tile, planes, index, position - start)
    }
  }
}

inline fn unpack_tile<T: Integer>(tile: [Row], low: T, edit values: [T]) {
  proved require tile.size <= 64
  claim every position, value in values { is_sum(value, low, column(tile, position)) }

  whole = values.size / 64 * 64
  unpack_words(tile, 0, low, edit values)
  if whole < values.size {
    var padded = [low; 64]
    unpack_words(tile, whole / 64, low, edit padded)
    values[whole..].copy_from(padded[..values.size - whole])
  }
}

// Reads a word of each row for every 64 values.
simd fn unpack_words<T: Integer>(tile: [Row], first_word: Size, low: T, edit values: [T]) {
  require first_word + values.size / 64 <= row_words
  proved require tile.size <= 64
  claim every done in 0..values.size / 64 * 64 {
    is_sum(values[done], low, column(tile, 64 * first_word + done))
  }

  for at in 0..values.size / 64 {
    sums = unpack_group(tile, first_word + at, low)
    edit group = values.chunk(at, 64)
    for k in 0..64 { group[k] = sums[k] }
  }
}

inline fn unpack_group<T: Integer>(tile: [Row], word: Size, low: T) -> [T; 64] {
  require word < row_words
  proved require tile.size <= 64
  claim every k in 0..64 { is_sum(result[k], low, column(tile, 64 * word + k)) }

  var sums = [low; 64]
  for byte in 0..tile.size.ceil_div(8) {
    invariant 8 * byte <= tile.size and every k in 0..64 {
      is_sum(sums[k], low, column(tile[..8 * byte], 64 * word + k))
    }

    first = 8 * byte
    bytes = unpack_byte(tile[first..first + 8], word)
    for k in 0..64 {
      invariant every done in 0..k {
        is_sum(sums[done], low, column(tile[..first + 8], 64 * word + done))
      }

      invariant every later in k..64 {
        is_sum(sums[later], low, column(tile[..first], 64 * word + later))
      }

      sum = sums[k].plus_byte(bytes[k], first)
      prove is_sum(sum, low, column(tile[..first + 8], 64 * word + k)) by {
        splits_column(tile, 64 * word + k, first, first + 8)
        pow2_is_shift(first)
      }

      sums[k] = sum
    }
  }

  sums
}

inline fn unpack_byte(eight: [Row], word: Size) -> [u8; 64] {
  require eight.size == 8, word < row_words
  claim every k in 0..64 { result[k] == column(eight, 64 * word + k) }

  var bytes = [u8(0); 64]
  for plane in 0..8 {
    invariant every k in 0..64 { bytes[k] == column(eight[..plane], 64 * word + k) }

    bit = u8(1) << plane
    mask = eight[plane][word]
    for k in 0..64 {
      invariant every done in 0..k { bytes[done] == column(eight[..plane + 1], 64 * word + done) }

      proof one_more_plane(bytes[k], eight, plane, word, k)
      bytes[k] |= if ((mask >> k) & 1) != 0 { bit } else { 0 }
    }
  }

  bytes
}
