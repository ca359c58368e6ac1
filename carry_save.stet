// Adds many numbers, and resolves their carries only once.
//
// Each column of the sum has a running row, and room for one more that waits. When a second row
// arrives, a full adder turns the three into a new running row and a carry, which arrives at the
// next column. Every adder gets rid of one row, so the whole sum costs about one adder for each
// plane of the addends, however wide the total grows.

import ./circuits
import ./rows { Row, full_add, zeros }
import ./tiles { Scratch, Tiles }

// Adds up one tile of each addend, modulo 2^out.size.
pub simd fn add_all(addends: [Tiles], index: Size, edit out: [Row], edit scratch: Scratch) {
  require out.size <= 64

  edit running = scratch.left[..out.size]
  edit waiting = scratch.right[..out.size]
  for edit row in running { row = zeros }

  var has_waiting: u64 = 0  // This has a bit for each column.
  for addend in addends {
    for plane, row in addend.tile(index) {
      var arriving = row, column = plane
      while column < out.size and ((has_waiting >> column) & 1) != 0 {
        running[column] = full_add(running[column], waiting[column], edit arriving)
        column += 1
      }

      if column < out.size { waiting[column] = arriving }

      // The columns fill and empty like the digits of a counter.
      has_waiting = has_waiting +% (u64(1) << plane)
    }
  }

  for column, edit row in waiting {
    if ((has_waiting >> column) & 1) == 0 { row = zeros }
  }

  circuits.add(running, waiting, edit out)
}
