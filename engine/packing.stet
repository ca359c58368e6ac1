// Turns ordinary integers into planes, eight planes of 64 values at a time.

part proofs/packing

import masks

import ../integers { Integer }
import ../ranges { PlaneCount }
import ../specs/binary { bit_at, low_bits }
import ./batches { are_kept, batch_of, batches_end, batches_have, map_batches }
import ./bundles { Bundle }
import ./machine { Output, Row, row_words, rows_have, tile_size, zeros }
import ./proofs/wires

// Stores each value's lowest bits.
pub fn pack<T: Integer>(values: [T], plane_count: PlaneCount) -> Bundle {
  claim result.size == values.size and result.wires.size == plane_count and result.is_lean()
  claim every position, value in values {
    result.number(position) == low_bits(value.widen(), plane_count)
  } by {
    wires.spelled_by_bits(result.state_at(position), result.wires, value.widen())
  }

  batches =
    map_batches(values.size, (start, end) => { pack_batch(values[start..end], plane_count) })

  prove every batch, outputs in batches {
    are_packed(
      outputs,
      values[batches_end(values.size, batch)..batches_end(values.size, batch + 1)],
      plane_count,
    )
  }

  prove every position, value in values {
    every place in 0..plane_count {
      batches_have(batches, values.size, place, position) == bit_at(value.widen(), place)
    }
  } by {
    batch = batch_of(values.size, position)
    (start, end) = (batches_end(values.size, batch), batches_end(values.size, batch + 1))
    unfold are_rows_of(batches[batch][place].rows, values[start..end], place)
  }

  Bundle.of_batches(values.size, plane_count, batches)
}

simd fn pack_batch<T: Integer>(values: [T], plane_count: PlaneCount) -> List<Output> {
  claim are_packed(result, values, plane_count)

  if plane_count == 0 { return [] }

  tile_count = values.size.ceil_div(tile_size)
  var planes = List.filled_by(plane_count, _ => machine.room_for(tile_count))
  var tile = List.filled(plane_count, zeros)
  for index in 0..tile_count {
    start = index * tile_size
    pack_tile(values[start..min(values.size, start + tile_size)], edit tile)
    for place, row in tile {
      invariant every other, rows in planes {
        rows.size == index + Int(other < place) and are_rows_of(rows, values, other)
      }

      proof one_more_row(planes[place], row, values, place)
      planes[place].push(row)
    }
  }

  var outputs = List<Output>()
  for place, rows in take planes {
    invariant are_packed(outputs, values, place)

    outputs.push(Output.of(rows, values.size))
  }

  outputs
}

// Anything may be left in the rows past the last value.
inline fn pack_tile<T: Integer>(values: [T], edit tile: [Row]) {
  proved require tile.size <= 64
  claim every place, row in tile { is_row_of(row, values, place) }

  whole = values.size / 64 * 64
  pack_words(values, 0, edit tile)
  if whole < values.size {
    var padded = [values[whole]; 64]
    padded[..values.size - whole].copy_from(values[whole..])
    pack_words(padded, whole / 64, edit tile)
  }
}

// Writes a word of each row for every 64 values.
simd fn pack_words<T: Integer>(values: [T], first_word: Size, edit tile: [Row]) {
  require first_word + values.size / 64 <= row_words
  proved require tile.size <= 64
  claim has_words(tile, old tile, values, first_word, values.size / 64)

  for at in 0..values.size / 64 {
    group = values.chunk(at, 64)
    spec before = tile
    for byte in 0..tile.size.ceil_div(8) {
      invariant has_planes(tile, before, group, first_word + at, 8 * byte)

      pack_byte(group, 8 * byte, first_word + at, edit tile)
    }
  }
}

// Writes a word of up to eight rows, from the row `first` on.
inline fn pack_byte<T: Integer>(group: [T], first: Size, word: Size, edit tile: [Row]) {
  require group.size == 64, word < row_words, first < tile.size
  proved require first % 8 == 0 and tile.size <= 64
  proved require has_planes(tile, tile, group, word, first)
  claim has_planes(tile, old tile, group, word, first + 8)

  var bytes = [u8(0); 64]
  for k in 0..64 {
    invariant every done in 0..k { bytes[done] == u8.wrap(group[done].widen() >> first) }

    bytes[k] = group[k].byte_at(first)
  }

  for plane in 0..8 {
    invariant first + plane <= tile.size and has_planes(tile, old tile, group, word, first + plane)

    if first + plane == tile.size { break }
    bit = u8(1) << plane
    mask = masks.bitmask_x64(k => (bytes[k] & bit) != 0)
    prove is_word_of(mask, group, 0, first + plane) by {
      prove every k in 0..64 { has_bit(mask, k) == bit_at(group[k].widen(), first + plane) } by {
        byte_has_bit(group[k].widen(), first, plane)
      }

      unfold is_word_of(mask, group, 0, first + plane)
    }

    tile[first + plane][word] = mask
  }
}
