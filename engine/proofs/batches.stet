// Why the batches together have each position once.

part of batches

// How many positions are in the first few batches.
pub spec fn batches_end(size: Size, count: Int) -> Int { min(size, count * batch_size(size)) }

pub spec fn batch_of(size: Size, position: Int) -> Int {
  opaque

  claim if 0 <= position < size {
    0 <= result < size.ceil_div(batch_size(size))
      and batches_end(size, result) <= position < batches_end(size, result + 1)
  }

  position / batch_size(size)
}

pub spec fn are_batches(batches: [List<Output>], size: Size, output_count: Int) -> Bool {
  batches.size == size.ceil_div(batch_size(size)) and every batch, outputs in batches {
    outputs.size == output_count and every output in outputs {
      output.is_complete(batches_end(size, batch + 1) - batches_end(size, batch))
    }
  }
}

pub spec fn batches_have(batches: [List<Output>], size: Size, number: Int, position: Int) -> Bool {
  opaque

  batch = batch_of(size, position)
  batches.get(batch) is some(outputs)
    and outputs.get(number) is some(output)
    and rows_have(output.sent(), position - batches_end(size, batch))
}

pub spec fn are_kept(outputs: [Output]) -> Bool {
  every output in outputs { output.sent() == output.rows }
}

pub spec fn ones_in_batches(batches: [List<Output>], size: Size, number: Int, end: Int) -> Int {
  range_list(0, end).count(position => batches_have(batches, size, number, position))
}

proof fn counts_batch(batches: [List<Output>], size: Size, number: Int, batch: Int, end: Int) {
  start = batches_end(size, batch)

  require 0 <= batch < batches.size,
    0 <= number < batches[batch].size,
    start <= end <= batches_end(size, batch + 1)
  decreases end

  claim ones_in_batches(batches, size, number, end)
    == ones_in_batches(batches, size, number, start)
      + machine.ones_before(batches[batch][number].sent(), end - start)

  if end > start {
    counts_batch(batches, size, number, batch, end - 1)
    prove batch_of(size, end - 1) == batch
  }
}
