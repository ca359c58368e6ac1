// Turns ordinary integers into planes and back, eight planes of 64 values at a time.

import masks
import parallel

import ./integers { Integer }
import ./ranges { PlaneCount }
import ./rows { Row, row_words, tile_size }
import ./tiles { Tiles, batch_size }

// The least and the greatest of the values.
pub fn extremes<T: Integer>(values: [T]) -> (T, T)? {
  batches = parallel.filled_by(values.size.ceil_div(batch_size), index => {
    batch_extremes(values.chunk_up_to(index, batch_size))
  })

  (try batches.map(ends => ends.0).min(), try batches.map(ends => ends.1).max())
}

simd fn batch_extremes<T: Integer>(values: [T]) -> (T, T) {
  require values.size > 0

  var low = values[0], high = values[0]
  for value in values {
    low = if value < low { value } else { low }
    high = if value > high { value } else { high }
  }

  (low, high)
}

// Stores each value's distance above low.
pub fn pack<T: Integer>(values: [T], low: T, plane_count: PlaneCount) -> Tiles {
  Tiles.build(values.size, plane_count, (index, edit tile, edit _) => {
    part = values.chunk_up_to(index, tile_size)
    if part.size == tile_size {
      pack_tile(part, low, edit tile)
    } else {
      var padded = [low; tile_size]
      padded[..part.size].copy_from(part)
      pack_tile(padded, low, edit tile)
    }
  })
}

simd fn pack_tile<T: Integer>(values: [T], low: T, edit tile: [Row]) {
  require values.size == tile_size

  for first in 0..tile.size by 8 {
    for at in 0..row_words {
      var bytes = [u8(0); 64]
      for k in 0..64 { bytes[k] = values[at * 64 + k].byte_above(low, first) }
      for plane in 0..min(8, tile.size - first) {
        bit = u8(1) << plane
        tile[first + plane][at] = masks.bitmask_x64(k => (bytes[k] & bit) != 0)
      }
    }
  }
}

// Adds low to each of the offsets. The sums have to fit a T.
pub fn unpack<T: Integer>(offsets: Tiles, low: T) -> List<T> {
  // A list of zeros costs nothing until the cores write to it.
  zero = T.narrow(0) else panic("every integer type has a zero")
  var values = List.filled(offsets.size, zero)
  values.parallel_chunks(batch_size, (start, edit batch) => {
    for at in 0..batch.size.ceil_div(tile_size) {
      tile = offsets.tile(start / tile_size + at)
      edit part = batch.chunk_up_to(at, tile_size)
      if part.size == tile_size {
        unpack_tile(tile, low, edit part)
      } else {
        var padded = [low; tile_size]
        unpack_tile(tile, low, edit padded)
        part.copy_from(padded[..part.size])
      }
    }
  })

  values
}

simd fn unpack_tile<T: Integer>(tile: [Row], low: T, edit values: [T]) {
  require values.size == tile_size

  for at in 0..row_words {
    var sums = [low; 64]
    for first in 0..tile.size by 8 {
      var bytes = [u8(0); 64]
      for plane in 0..min(8, tile.size - first) {
        bit = u8(1) << plane
        word = tile[first + plane][at]
        for k in 0..64 {
          bytes[k] |= if ((word >> k) & 1) != 0 { bit } else { 0 }
        }
      }

      for k in 0..64 { sums[k] = sums[k].plus_byte(bytes[k], first) }
    }

    for k in 0..64 { values[at * 64 + k] = sums[k] }
  }
}
