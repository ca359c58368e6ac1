// Reads a bundle of one wire as words of 64 positions. It's worked out a batch at a time, so a
// search that ends early does little work.

import ./bundles { Bundle }
import ./machine { Program, Row, row_words, rows_have }

pub spec fn is_set(bits: Bundle, position: Int) -> Bool {
  0 <= position < bits.size and bits.number(position) == 1
}

// The positions that are set, up to this one.
pub spec fn set_before(bits: Bundle, end: Int) -> [Int] {
  range_list(0, end).filter(position => is_set(bits, position))
}

// Whether a word has the 64 positions from this one on.
pub spec fn is_word(word: u64, bits: Bundle, start: Int) -> Bool {
  every position in start..start + 64 { has_bit(word, position - start) == is_set(bits, position) }
}

// It keeps the rows for the positions from `start` up to `end`.
type Reader {
  bits: read Bundle,
  program: Program,
  rows: List<Row> = [],
  start: Size = 0,
  end: Size = 0,
}
  claim @bits.is_program_for(@bits.wires, @program)
  claim @start % 64 == 0 and (@end % 64 == 0 or @end == @bits.size)
  claim every at in 0..@rows.size * machine.tile_size {
    rows_have(@rows, at) == (@start + at < @end and is_set(@bits, @start + at))
  }

fn Reader.load(edit self, position: Size) {
  require position < @bits.size
  claim @start <= position < @end and identical(@bits, old @bits)

  step = bundles.batch_size(@bits.size)
  start = position - position % step
  end = min(@bits.size, start + step)
  var outputs = @bits.rows_of(@program, start, end)
  if outputs.size != 1 { panic("a mask has one wire") }
  rows = outputs[0].rows.take()
  (@rows, @start, @end) = (rows, start, end)
}

inline fn Reader.word(edit self, index: Size) -> u64 {
  claim is_word(result, @bits, 64 * index) and identical(@bits, old @bits)

  if not (@start <= 64 * index < @end) { @load(64 * index) }
  at = index - @start / 64
  word = @rows[at / row_words][at % row_words]

  word
}

pub fn all(bits: Bundle) -> List<u64> {
  claim result.size == bits.size.ceil_div(64)
    and every index, word in result { is_word(word, bits, 64 * index) }

  var reader = Reader { bits, program: bits.program() }, words = List<u64>()
  words.reserve_exact(bits.size.ceil_div(64))
  for index in 0..bits.size.ceil_div(64) {
    invariant words.size == index and every done, word in words { is_word(word, bits, 64 * done) }

    words.push(reader.word(index))
  }

  words
}

pub fn first_set(bits: Bundle) -> Int? {
  claim if result is some(first) { is_set(bits, first) }
  claim every position in 0..(result else bits.size) { not is_set(bits, position) }

  var reader = Reader { bits, program: bits.program() }
  for index in 0..bits.size.ceil_div(64) {
    invariant every position in 0..64 * index { not is_set(bits, position) }

    word = reader.word(index)
    if word != 0 { return 64 * index + word.trailing_zeros() }
  }

  none
}

pub fn all_set(bits: Bundle) -> List<Int> {
  claim result == set_before(bits, bits.size)

  var reader = Reader { bits, program: bits.program() }, found = List<Int>()
  for index in 0..bits.size.ceil_div(64) {
    invariant identical(reader.bits, bits) and found == set_before(bits, 64 * index)

    start = 64 * index
    var left = reader.word(index)
    spec var next = start
    while left != 0 {
      decreases left
      invariant start <= next <= start + 64 and found == set_before(bits, next)
      invariant every position in start..start + 64 {
        has_bit(left, position - start) == (position >= next and is_set(bits, position))
      }

      lowest = start + left.trailing_zeros()
      proof {
        lowest_bit(left)
        prove lowest >= next and is_set(bits, lowest)
        skips(bits, next, lowest)
      }

      found.push(lowest)
      left &= left - 1
      spec next = lowest + 1
    }

    proof skips(bits, next, start + 64)
  }

  proof skips(bits, bits.size, 64 * bits.size.ceil_div(64))
  found
}

proof fn lowest_bit(word: u64) {
  lowest = word.trailing_zeros()

  claim every k in 0..64 {
    if k < lowest { not has_bit(word, k) }
  }

  claim if word != 0 {
    has_bit(word, lowest) and every k in 0..64 {
      has_bit(word & (word - 1), k) == (has_bit(word, k) and k != lowest)
    }
  }
}

proof fn skips(bits: Bundle, start: Int, end: Int) {
  require 0 <= start <= end, every position in start..end { not is_set(bits, position) }
  decreases end
  claim set_before(bits, end) == set_before(bits, start)

  if start < end { skips(bits, start, end - 1) }
}
