// Turns ordinary integers into planes and back, eight planes of 64 values at a time.

import masks

import ./bundles { Bundle }
import ./integers { Integer }
import ./machine { Output, Row, row_words, tile_size, zeros }
import ./ranges { PlaneCount }

// The least and the greatest of the values.
pub fn extremes<T: Integer>(values: [T]) -> (T, T)? {
  batches = bundles.map_batches(values.size, (start, end) => batch_extremes(values[start..end]))
  (try batches.map(ends => ends.0).min(), try batches.map(ends => ends.1).max())
}

simd fn batch_extremes<T: Integer>(values: [T]) -> (T, T) {
  require values.size > 0

  var low = values[0], high = values[0]
  for value in values {
    low = if value < low { value } else { low }
    high = if value > high { value } else { high }
  }

  (low, high)
}

fn zero<T: Integer>() -> T { T.narrow(0) else panic("every integer type has a zero") }

// Stores each value's lowest bits.
pub fn pack<T: Integer>(values: [T], plane_count: PlaneCount) -> Bundle {
  batches = bundles.map_batches(values.size, (start, end) => {
    pack_batch(values[start..end], plane_count)
  })

  Bundle.of_batches(values.size, plane_count, batches)
}

simd fn pack_batch<T: Integer>(values: [T], plane_count: PlaneCount) -> List<Output> {
  claim result.size == plane_count and bundles.are_kept(result)
  claim every output in result { output.is_complete(values.size) }

  tile_count = values.size.ceil_div(tile_size)
  var planes = List.filled_by(plane_count, _ => machine.room_for(tile_count))
  var tile = List.filled(plane_count, zeros)
  for part in values.chunks(tile_size) {
    whole = part.size / 64 * 64
    pack_words(part[..whole], 0, edit tile)
    if whole < part.size {
      var padded = [zero<T>(); 64]
      padded[..part.size - whole].copy_from(part[whole..])
      pack_words(padded, whole / 64, edit tile)
    }

    for place, row in tile { planes[place].push(row) }
  }

  var outputs = List<Output>()
  for place, rows in take planes {
    invariant outputs.size == place and bundles.are_kept(outputs)
    invariant every output in outputs { output.is_complete(values.size) }

    outputs.push(Output.of(rows, values.size))
  }

  outputs
}

// Writes a word of each row for every 64 values.
simd fn pack_words<T: Integer>(values: [T], first_word: Size, edit tile: [Row]) {
  require first_word + values.size / 64 <= row_words

  low = zero<T>()
  for at in 0..values.size / 64 {
    group = values.chunk(at, 64)
    for first in 0..tile.size by 8 {
      var bytes = [u8(0); 64]
      for k in 0..64 { bytes[k] = group[k].byte_above(low, first) }
      for plane in 0..8 {
        if first + plane == tile.size { break }
        bit = u8(1) << plane
        tile[first + plane][first_word + at] = masks.bitmask_x64(k => (bytes[k] & bit) != 0)
      }
    }
  }
}

// Adds low to each of the offsets. The sums have to fit a T.
pub fn unpack<T: Integer>(offsets: Bundle, low: T) -> List<T> {
  program = offsets.program()

  // A list of zeros costs nothing until the cores write to it.
  var values = List.filled(offsets.size, zero<T>())
  values.parallel_chunks(bundles.batch_size(offsets.size), (start, edit batch) => {
    // A few tiles at a time stay in the cache between the two stages.
    for first in 0..batch.size by 8 * tile_size {
      edit part = batch[first..].first_items(8 * tile_size)
      unpack_planes(offsets.run(program, start + first, start + first + part.size), low, edit part)
    }
  })

  values
}

simd fn unpack_planes<T: Integer>(planes: [Output], low: T, edit values: [T]) {
  var tile = List.filled(planes.size.round_up(8), zeros)
  for index in 0..values.size.ceil_div(tile_size) {
    for place, plane in planes { tile[place] = plane.rows[index] }
    edit part = values.chunk_up_to(index, tile_size)
    whole = part.size / 64 * 64
    unpack_words(tile, 0, low, edit part[..whole])
    if whole < part.size {
      var padded = [low; 64]
      unpack_words(tile, whole / 64, low, edit padded)
      part[whole..].copy_from(padded[..part.size - whole])
    }
  }
}

// Reads a word of each row for every 64 values.
simd fn unpack_words<T: Integer>(tile: [Row], first_word: Size, low: T, edit values: [T]) {
  require first_word + values.size / 64 <= row_words

  for at in 0..values.size / 64 {
    var sums = [low; 64]
    for first in 0..tile.size by 8 {
      var bytes = [u8(0); 64]
      eight = tile[first..first + 8]
      for plane in 0..8 {
        bit = u8(1) << plane
        word = eight[plane][first_word + at]
        for k in 0..64 {
          bytes[k] |= if ((word >> k) & 1) != 0 { bit } else { 0 }
        }
      }

      for k in 0..64 { sums[k] = sums[k].plus_byte(bytes[k], first) }
    }

    edit group = values.chunk(at, 64)
    for k in 0..64 { group[k] = sums[k] }
  }
}
