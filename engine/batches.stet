// How an array's positions are cut into batches, which is how the work is shared among cores.

part proofs/batches

import parallel

import ./machine { Output, rows_have }

// How many of an array's positions a core takes at a time, as a power of two. Each batch of each
// plane has to be allocated and freed, so they're larger in an array that has enough to go around.
pub fn batch_bits(size: Size) -> Size { (u64(size).bit_width() - 4).clamp(16, 18) }

pub fn batch_size(size: Size) -> Size {
  claim result == 1 << 16 or result == 1 << 17 or result == 1 << 18

  1 << batch_bits(size)
}

// Calls f on all cores, with the start and the end of each batch.
pub inline fn map_batches<R>(size: Size, f: pure fn(Size, Size) -> R) -> List<R> {
  step = batch_size(size)
  parallel.filled_by(size.ceil_div(step), number => {
    f(number * step, min(size, (number + 1) * step))
  })
}

// How many bits each output has set, in all the batches.
internal fn total_ones(batches: [List<Output>], _size: Size, output_count: Size) -> List<Size> {
  proved require are_batches(batches, _size, output_count)
  claim result.size == output_count
    and every number, ones in result { ones == ones_in_batches(batches, _size, number, _size) }

  var totals = List<Size>.filled(output_count, 0)
  for number in 0..output_count {
    var total = 0
    for batch, outputs in batches {
      invariant total == ones_in_batches(batches, _size, number, batches_end(_size, batch))

      total += outputs[number].ones
      proof counts_batch(batches, _size, number, batch, batches_end(_size, batch + 1))
    }

    totals[number] = total
  }

  totals
}
