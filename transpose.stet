// Turns ordinary integers into planes and back, eight planes of 64 values at a time.

import masks
import parallel

import ./bundles { Bundle, batch_size }
import ./integers { Integer }
import ./machine { Output, Row, row_words, tile_size, zeros }
import ./ranges { PlaneCount }

// The least and the greatest of the values.
pub fn extremes<T: Integer>(values: [T]) -> (T, T)? {
  batches = parallel.filled_by(values.size.ceil_div(batch_size), index => {
    batch_extremes(values.chunk_up_to(index, batch_size))
  })

  (try batches.map(ends => ends.0).min(), try batches.map(ends => ends.1).max())
}

simd fn batch_extremes<T: Integer>(values: [T]) -> (T, T) {
  require values.size > 0

  var low = values[0], high = values[0]
  for value in values {
    low = if value < low { value } else { low }
    high = if value > high { value } else { high }
  }

  (low, high)
}

fn zero<T: Integer>() -> T { T.narrow(0) else panic("every integer type has a zero") }

// Stores each value's lowest bits.
pub fn pack<T: Integer>(values: [T], plane_count: PlaneCount) -> Bundle {
  Bundle.filled_by(values.size, plane_count, (start, end) => {
    pack_batch(values[start..end], plane_count)
  })
}

fn pack_batch<T: Integer>(values: [T], plane_count: PlaneCount) -> List<Output> {
  tile_count = values.size.ceil_div(tile_size)
  var planes = List.filled_by(plane_count, _ => machine.room_for(tile_count))
  var tile = List.filled(plane_count, zeros)
  for part in values.chunks(tile_size) {
    whole = part.size / 64 * 64
    pack_words(part[..whole], 0, edit tile)
    if whole < part.size {
      var padded = [zero<T>(); 64]
      padded[..part.size - whole].copy_from(part[whole..])
      pack_words(padded, whole / 64, edit tile)
    }

    for place, row in tile { planes[place].push(row) }
  }

  List.filled_by(plane_count, place => Output.of(planes[place].take(), values.size))
}

// Writes a word of each row for every 64 values.
simd fn pack_words<T: Integer>(values: [T], first_word: Size, edit tile: [Row]) {
  require first_word + values.size / 64 <= row_words

  low = zero<T>()
  for first in 0..tile.size by 8 {
    for at in 0..values.size / 64 {
      group = values.chunk(at, 64)
      var bytes = [u8(0); 64]
      for k in 0..64 { bytes[k] = group[k].byte_above(low, first) }
      for plane in 0..min(8, tile.size - first) {
        bit = u8(1) << plane
        tile[first + plane][first_word + at] = masks.bitmask_x64(k => (bytes[k] & bit) != 0)
      }
    }
  }
}

// Adds low to each of the offsets. The sums have to fit a T.
pub fn unpack<T: Integer>(offsets: Bundle, low: T) -> List<T> {
  program = offsets.program()

  // A list of zeros costs nothing until the cores write to it.
  var values = List.filled(offsets.size, zero<T>())
  values.parallel_chunks(batch_size, (start, edit batch) => {
    planes = offsets.run(program, start, start + batch.size)
    whole = batch.size / 64 * 64
    unpack_words(planes, 0, low, edit batch[..whole])
    if whole < batch.size {
      var padded = [low; 64]
      unpack_words(planes, whole / 64, low, edit padded)
      batch[whole..].copy_from(padded[..batch.size - whole])
    }
  })

  values
}

// Reads a word of each plane for every 64 values.
simd fn unpack_words<T: Integer>(planes: [Output], first_word: Size, low: T, edit values: [T]) {
  for at in 0..values.size / 64 {
    index = first_word + at
    var sums = [low; 64]
    for first in 0..planes.size by 8 {
      var bytes = [u8(0); 64]
      for plane in 0..min(8, planes.size - first) {
        bit = u8(1) << plane
        word = planes[first + plane].rows[index / row_words][index % row_words]
        for k in 0..64 {
          bytes[k] |= if ((word >> k) & 1) != 0 { bit } else { 0 }
        }
      }

      for k in 0..64 { sums[k] = sums[k].plus_byte(bytes[k], first) }
    }

    edit group = values.chunk(at, 64)
    for k in 0..64 { group[k] = sums[k] }
  }
}
