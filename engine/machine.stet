// A small machine whose values are rows, and which runs the same steps on each tile of an array.
//
// It has numbered slots, which are few enough to stay in the nearest cache, and one held row, which
// stays in vector registers. A carry is held as it ripples from plane to plane, and a mask is held
// while it selects.

part specs/lanes, proofs/rows, proofs/steps

// A vector is what AVX-512 works on at once.
const vector_words = 8
const row_vectors = 8

// A step takes long enough on a row of this size to be worth decoding.
pub const row_words = row_vectors * vector_words
pub const tile_size = row_words * 64

// One plane of a tile. Position p is bit p % 64 of word p / 64.
pub type Row = [u64; row_words]

pub const zeros: Row = [0; row_words]

pub spec fn row_has(row: Row, position: Int) -> Bool {
  0 <= position < tile_size and has_bit(row[position / 64], position % 64)
}

// Whether a position is set, in rows that follow each other. None is set past their end.
pub spec fn rows_have(rows: [Row], position: Int) -> Bool {
  opaque

  0 <= position < rows.size * tile_size
    and row_has(rows[position / tile_size], position % tile_size)
}

// How many of the first positions are set.
pub spec fn ones_before(rows: [Row], end: Int) -> Int {
  decreases max(end, 0)

  if end <= 0 { 0 } else { ones_before(rows, end - 1) + Int(rows_have(rows, end - 1)) }
}

// What a step does. Its a, b, c and `to` are slots, except where this says otherwise. Each pattern
// of inverted operands has its own case, which makes the inversions free.
pub type Operation =
  // Copies input number a.
  | load
  // Sends a to output number `to`.
  | emit
  // Holds a, or its opposite.
  | hold
  | hold_not
  // Copies the held row.
  | save
  // Writes a and b.
  | both
  | both_not_a
  | both_not_either
  // Writes a where the held row is set, and b elsewhere.
  | choose
  | choose_not_b
  // Adds a and b to the held row. It writes the sum, and holds the carry.
  | add
  | add_not_a
  | add_not_either
  // The same, with the carry alone.
  | carry
  | carry_not_a
  | carry_not_either
  // The same, with the sum alone.
  | sum
  | sum_not_a
  // Adds a and b * c to the held row.
  | add_product

pub data Step { operation: Operation, a: u32 = 0, b: u32 = 0, c: u32 = 0, to: u32 = 0 }

// Every slot starts as zeros.
pub data Program { steps: List<Step>, slot_count: Size, output_count: Size }

// What was sent to an output, and how many of its bits are set.
pub data Output {
  rows: List<Row>,
  ones: Int,
  // The earlier rows, which were only counted.
  dropped: ProofOnly<List<Row>> = proof_only([]),
}

pub spec fn Output.sent(self) -> [Row] { @dropped + @rows }

// The unsigned number that has a bit in each output, lowest first.
pub spec fn number_in(outputs: [Output], position: Int) -> Int {
  claim 0 <= result < pow2(outputs.size)

  top = outputs.size - 1
  if top < 0 { return 0 }
  number_in(outputs[..top], position)
    + if rows_have(outputs[top].rows, position) { pow2(top) } else { 0 }
}

// Whether it has this many positions, has counted each of them once, and has no bits past them.
pub spec fn Output.is_complete(self, size: Int) -> Bool {
  @sent().size == size.ceil_div(tile_size)
    and @ones == ones_before(@sent(), size)
    and every position in size..@sent().size * tile_size { not rows_have(@sent(), position) }
}

// Whether a run keeps the rows of its outputs, or only counts their bits.
pub type Goal = rows | counts

// Runs the program on `size` positions, with a row of each input for each tile.
pub fn Program.run(self, inputs: [[Row]], size: Size, goal: Goal) -> List<Output> {
  claim result.size == @output_count
  claim if @is_sound() {
    every number, output in result {
      output.is_complete(size)
        and output.follows(@steps, inputs, number, size)
        and (goal is :counts or output.dropped.is_empty())
    }
  }

  tile_count = size.ceil_div(tile_size)
  first_kept = if goal is :rows { 0 } else { size / tile_size }
  var outputs =
    List.filled_by(@output_count, _ => Output { rows: room_for(tile_count - first_kept), ones: 0 })
  run_tiles(self, inputs, tile_count, first_kept, edit outputs)
  for number in 0..outputs.size {
    invariant if @is_sound() {
      every done in 0..number {
        outputs[done].is_complete(size)
          and outputs[done].follows(@steps, inputs, done, size)
          and outputs[done].dropped.size <= first_kept
      }
    }

    proof if @is_sound() {
      by_position(outputs[number], @steps, inputs, number, tile_count, first_kept)
    }

    outputs[number].clear_padding(size)
  }

  outputs
}

// An empty list that takes this many rows without growing.
pub fn room_for(row_count: Size) -> List<Row> {
  claim result.is_empty()

  var rows = List<Row>()
  rows.reserve_exact(row_count)
  rows
}

// Counts the rows' bits, after clearing those from position `size` on.
pub simd fn Output.of(take rows: List<Row>, size: Size) -> Output {
  require rows.size == size.ceil_div(tile_size)
  claim result.is_complete(size) and result.dropped.is_empty()
  claim every position in 0..size {
    rows_have(result.rows, position) == rows_have(rows, position)
  }

  var ones = 0
  for tile, row in rows {
    invariant ones == ones_in(rows[..tile])

    ones += count_ones(row)
  }

  var output = Output { rows, ones }
  output.clear_padding(size)
  output
}

simd fn Output.clear_padding(edit self, size: Size) {
  spec before = (old self).sent()
  spec is_counted = before.size == size.ceil_div(tile_size) and old @ones == ones_in(before)

  claim @dropped == old @dropped
  claim if is_counted {
    @is_complete(size)
      and every position in 0..size { rows_have(@sent(), position) == rows_have(before, position) }
  } by {
    padding_is_cleared(before, @sent(), size)
  }

  if size % tile_size == 0 { return }

  edit row = @rows[@rows.size - 1]
  @ones -= count_ones(row)
  keep_first(edit row, size % tile_size)
  @ones += count_ones(row)
}

// Clears every position from `size` on.
pub inline fn keep_first(edit row: Row, size: Size) {
  claim every position in 0..tile_size {
    row_has(row, position) == (position < size and row_has(old row, position))
  }

  if size >= tile_size { return }

  row[size / 64] &= (u64(1) << (size % 64)) - 1
  row[size / 64 + 1..].fill(0)
}

simd fn run_tiles(
  program: Program,
  inputs: [[Row]],
  tile_count: Size,
  first_kept: Size,
  edit outputs: [Output],
) {
  proved require outputs.size == program.output_count
  proved require every output in outputs { output.sent().size == 0 and output.ones == 0 }
  claim if program.is_sound() {
    every number, output in outputs {
      output.has_tiles(program.steps, inputs, number, tile_count, first_kept)
    }
  }

  var slots = List.filled(program.slot_count, zeros), held = zeros
  for tile in 0..tile_count {
    invariant if program.is_sound() { slots.size == 0 or slots[0] == zeros }

    spec before = outputs
    run_tile(program, inputs, tile, tile >= first_kept, edit slots, edit held, edit outputs)
    proof if program.is_sound() {
      prove every number, output in outputs {
        output.has_tiles(program.steps, inputs, number, tile + 1, first_kept)
      } by {
        one_more_tile(before[number], output, program.steps, inputs, number, tile, first_kept)
      }
    }
  }
}

inline fn run_tile(
  program: Program,
  inputs: [[Row]],
  tile: Size,
  is_kept: Bool,
  edit slots: [Row],
  edit held: Row,
  edit outputs: [Output],
) {
  spec is_ready = program.is_sound() and (slots.size == 0 or (old slots)[0] == zeros)

  proved require outputs.size == program.output_count
  claim if is_ready { slots.size == 0 or slots[0] == zeros }
  claim if is_ready {
    every number, output in outputs {
      (old outputs)[number].with_row(output.newest(is_kept), is_kept, output)
    }
  }

  claim every number, output in outputs {
    if is_ready {
      may_send_row(program.steps, inputs, number, tile, output.newest(is_kept))
    }
  }

  spec start = Tile { inputs, number: tile, slots, held }
  for done, step in program.steps {
    // Each position of the rows has what the model has after these steps.
    invariant start.leads_to(program.steps[..done], slots, held)
    invariant every number, output in outputs {
      start.sends(program.steps[..done], number, is_kept, (old outputs)[number], output)
    }

    spec before = (slots, held, outputs)
    run_step(step, inputs, tile, is_kept, edit slots, edit held, edit outputs)
    proof start.goes_on(program.steps[..done], step, before.0, before.1, slots, held)
    prove every number, output in outputs {
      start.sends(program.steps[..done + 1], number, is_kept, (old outputs)[number], output)
    } by {
      start.sends_on(
        program.steps[..done],
        step,
        before.0,
        before.1,
        number,
        is_kept,
        (old outputs)[number],
        before.2[number],
        output,
      )
    }
  }

  prove every number, output in outputs {
    if is_ready {
      (old outputs)[number].with_row(output.newest(is_kept), is_kept, output)
        and may_send_row(program.steps, inputs, number, tile, output.newest(is_kept))
    }
  } by {
    start.ends(program.steps, number, is_kept, (old outputs)[number], output)
  }
}

inline fn run_step(
  step: Step,
  inputs: [[Row]],
  tile: Size,
  is_kept: Bool,
  edit slots: [Row],
  edit held: Row,
  edit outputs: [Output],
) {
  claim every at in 0..tile_size {
    is_stepped(step, bits_at(inputs, tile * tile_size + at), old slots, old held, slots, held, at)
  }

  claim every number in 0..slots.size {
    (step.writes() and number == step.to) or slots[number] == (old slots)[number]
  }

  claim every number, output in outputs {
    is_sent(step, old slots, number, is_kept, (old outputs)[number], output)
  }

  match step.operation {
    :load => {
      input = inputs[step.a]
      input.prefetch(tile + 1)
      slots[step.to] = input[tile]
    }
    :emit => outputs[step.to].emit(slots[step.a], is_kept)
    :hold => hold(step, slots, edit held, (a, _, _) => a)
    :hold_not => hold(step, slots, edit held, (a, _, _) => ~a)
    :save => write(step, edit slots, held, (_, _, h) => h)
    :both => write(step, edit slots, held, (a, b, _) => a & b)
    :both_not_a => write(step, edit slots, held, (a, b, _) => ~a & b)
    :both_not_either => write(step, edit slots, held, (a, b, _) => ~a & ~b)
    :choose => write(step, edit slots, held, (a, b, h) => (h & a) | (~h & b))
    :choose_not_b => write(step, edit slots, held, (a, b, h) => (h & a) | (~h & ~b))
    :add => add(step, edit slots, edit held, (a, b, _) => (a, b))
    :add_not_a => add(step, edit slots, edit held, (a, b, _) => (~a, b))
    :add_not_either => add(step, edit slots, edit held, (a, b, _) => (~a, ~b))
    :add_product => add(step, edit slots, edit held, (a, b, c) => (a, b & c))
    :carry => hold(step, slots, edit held, (a, b, h) => majority(a, b, h))
    :carry_not_a => hold(step, slots, edit held, (a, b, h) => majority(~a, b, h))
    :carry_not_either => hold(step, slots, edit held, (a, b, h) => majority(~a, ~b, h))
    :sum => write(step, edit slots, held, (a, b, h) => a ^ b ^ h)
    :sum_not_a => write(step, edit slots, held, (a, b, h) => ~a ^ b ^ h)
  }
}

inline fn majority(a: u64, b: u64, c: u64) -> u64 { (a & b) | ((a ^ b) & c) }

inline fn count_ones(row: Row) -> Int {
  claim result == row_ones(row)

  var count = 0
  for word in row { count += word.count_ones() }
  count
}

inline fn Output.emit(edit self, row: Row, is_kept: Bool) {
  @ones += count_ones(row)
  if is_kept { @rows.push(row) } else { @dropped = proof_only(@dropped + [row]) }
}

// Holds f of a, b and the held row.
inline fn hold(step: Step, slots: [Row], edit held: Row, f: fn(u64, u64, u64) -> u64) {
  require step.a < slots.size, step.b < slots.size
  claim every at in 0..row_words {
    held[at] == f(slots[step.a][at], slots[step.b][at], (old held)[at])
  }

  a = slots[step.a]
  b = slots[step.b]
  for at in 0..row_words { held[at] = f(a[at], b[at], held[at]) }
}

// Writes f of a, b and the held row. The slots may be the same, so it reads a vector from each
// before it writes one.
inline fn write(step: Step, edit slots: [Row], held: Row, f: fn(u64, u64, u64) -> u64) {
  require step.a < slots.size, step.b < slots.size, step.to < slots.size
  claim every at in 0..row_words {
    slots[step.to][at] == f((old slots)[step.a][at], (old slots)[step.b][at], held[at])
  }

  claim every other in 0..slots.size { other == step.to or slots[other] == (old slots)[other] }

  for first in 0..row_words by vector_words {
    var vector = [u64(0); vector_words]
    for k in 0..vector_words {
      vector[k] = f(slots[step.a][first + k], slots[step.b][first + k], held[first + k])
    }

    for k in 0..vector_words { slots[step.to][first + k] = vector[k] }
  }
}

// Adds the held row to the two that `addends` makes from a, b and c.
inline fn add(
  step: Step,
  edit slots: [Row],
  edit held: Row,
  addends: fn(u64, u64, u64) -> (u64, u64),
) {
  require step.a < slots.size, step.b < slots.size, step.c < slots.size, step.to < slots.size
  claim every at in 0..row_words {
    is_added(
      addends((old slots)[step.a][at], (old slots)[step.b][at], (old slots)[step.c][at]),
      (old held)[at],
      slots[step.to][at],
      held[at],
    )
  }

  claim every other in 0..slots.size { other == step.to or slots[other] == (old slots)[other] }

  for first in 0..row_words by vector_words {
    invariant every at in 0..first {
      is_added(
        addends((old slots)[step.a][at], (old slots)[step.b][at], (old slots)[step.c][at]),
        (old held)[at],
        slots[step.to][at],
        held[at],
      )
    }

    invariant every at in first..row_words {
      slots[step.to][at] == (old slots)[step.to][at] and held[at] == (old held)[at]
    }

    invariant every other in 0..slots.size {
      other == step.to or slots[other] == (old slots)[other]
    }

    var sum = [u64(0); vector_words]
    spec before = held
    for k in 0..vector_words {
      invariant every word in 0..row_words {
        if first <= word < first + k {
          is_added(
            addends(slots[step.a][word], slots[step.b][word], slots[step.c][word]),
            before[word],
            sum[word - first],
            held[word],
          )
        } else {
          held[word] == before[word]
        }
      }

      at = first + k
      (x, y) = addends(slots[step.a][at], slots[step.b][at], slots[step.c][at])
      sum[k] = x ^ y ^ held[at]

      // This is the majority. Finding it from the sum takes one instruction fewer.
      held[at] = (x & held[at]) | ((x ^ held[at]) & ~sum[k])
    }

    for k in 0..vector_words { slots[step.to][first + k] = sum[k] }
  }
}
