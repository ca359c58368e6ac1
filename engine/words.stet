// Reads a bundle of one wire as words of 64 positions. It's worked out a batch at a time, so a
// search that ends early does little work.

import ./batches { batch_size }
import ./bundles { Bundle }
import ./machine { Program, Row, row_words, rows_have }

pub spec fn is_set(bits: Bundle, position: Int) -> Bool {
  0 <= position < bits.size and bits.number(position) == 1
}

// The positions that are set, up to this one.
pub spec fn set_before(bits: Bundle, end: Int) -> [Int] {
  range_list(0, end).filter(position => is_set(bits, position))
}

// Whether a word has the 64 positions from this one on.
pub spec fn is_word(word: u64, bits: Bundle, start: Int) -> Bool {
  every position in start..start + 64 { has_bit(word, position - start) == is_set(bits, position) }
}

// The words from number `first` up to `end`.
type Batch { bits: read Bundle, rows: List<Row>, first: Size, end: Size }
  claim every at in 0..64 * (@end - @first) {
    rows_have(@rows, at) == is_set(@bits, 64 * @first + at)
  }

fn Batch.new(bits: Bundle, program: Program, first: Size) -> Batch {
  require bits.wires.size == 1
  proved require bits.is_program_for(bits.wires, program)
  claim identical(result.bits, bits)
    and result.first == first
    and first < result.end <= bits.size.ceil_div(64)

  end = min(bits.size, 64 * first + batch_size(bits.size))
  var outputs = bits.rows_of(program, 64 * first, end)
  Batch { bits, rows: outputs[0].rows.take(), first, end: end.ceil_div(64) }
}

inline fn Batch.word(self, index: Size) -> u64 {
  require @first <= index < @end
  claim is_word(result, @bits, 64 * index)

  at: Size = index - @first
  @rows[at / row_words][at % row_words]
}

pub fn all(bits: Bundle) -> List<u64> {
  claim result.size == bits.size.ceil_div(64)
  claim every index, word in result { is_word(word, bits, 64 * index) }

  (program, count) = (bits.program(), bits.size.ceil_div(64))
  var words = List<u64>()
  words.reserve_exact(count)
  while words.size < count {
    // Each word so far has its own 64 positions.
    invariant words.size <= count and every done, word in words { is_word(word, bits, 64 * done) }

    batch = Batch(bits, program, words.size)
    for index in batch.first..batch.end {
      invariant words.size == index and every done, word in words { is_word(word, bits, 64 * done) }

      words.push(batch.word(index))
    }
  }

  words
}

pub fn first_set(bits: Bundle) -> Int? {
  claim if result is some(first) { is_set(bits, first) }
  claim every position in 0..(result else bits.size) { not is_set(bits, position) }

  program = bits.program()
  var done: Size = 0
  while done < bits.size.ceil_div(64) {
    // No earlier batch has a position set.
    invariant every position in 0..64 * done { not is_set(bits, position) }

    batch = Batch(bits, program, done)
    for index in batch.first..batch.end {
      invariant every position in 0..64 * index { not is_set(bits, position) }

      word = batch.word(index)
      if word != 0 { return 64 * index + word.trailing_zeros() }
    }

    done = batch.end
  }

  none
}

pub fn all_set(bits: Bundle) -> List<Int> {
  claim result == set_before(bits, bits.size)

  program = bits.program()
  var found = List<Int>(), done: Size = 0
  while done < bits.size.ceil_div(64) {
    // The earlier batches' positions have all been found.
    invariant found == set_before(bits, 64 * done)

    batch = Batch(bits, program, done)
    for index in batch.first..batch.end { batch.add_positions(index, edit found) }

    done = batch.end
  }

  proof skips(bits, bits.size, 64 * done)
  found
}

// Adds the positions that are set in one word.
inline fn Batch.add_positions(self, index: Size, edit found: List<Int>) {
  proved require found == set_before(@bits, 64 * index)
  claim found == set_before(@bits, 64 * index + 64)

  start = 64 * index
  var left = @word(index)
  spec var next = start
  while left != 0 {
    decreases left
    invariant start <= next <= start + 64 and found == set_before(@bits, next)
    invariant every position in start..start + 64 {
      has_bit(left, position - start) == (position >= next and is_set(@bits, position))
    }

    lowest = start + left.trailing_zeros()
    proof {
      lowest_bit(left)
      skips(@bits, next, lowest)
    }

    found.push(lowest)
    left &= left - 1
    spec next = lowest + 1
  }

  proof skips(@bits, next, start + 64)
}

proof fn lowest_bit(word: u64) {
  lowest = word.trailing_zeros()

  claim every k in 0..64 {
    if k < lowest { not has_bit(word, k) }
  }

  claim if word != 0 {
    has_bit(word, lowest) and every k in 0..64 {
      has_bit(word & (word - 1), k) == (has_bit(word, k) and k != lowest)
    }
  }
}

proof fn skips(bits: Bundle, start: Int, end: Int) {
  require 0 <= start <= end, every position in start..end { not is_set(bits, position) }
  decreases end
  claim set_before(bits, end) == set_before(bits, start)

  if start < end { skips(bits, start, end - 1) }
}
