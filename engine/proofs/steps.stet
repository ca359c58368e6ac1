// Why each position of the machine's rows follows the plain model.

part of machine

spec fn slot_has(slots: [Row], number: Int, position: Int) -> Bool {
  0 <= number < slots.size and row_has(slots[number], position)
}

spec fn Lane.is_at(self, slots: [Row], held: Row, position: Int) -> Bool {
  opaque

  @held == row_has(held, position)
    and every number: u32 { @slots.at(number) == slot_has(slots, number, position) }
}

spec fn lane_at(slots: [Row], held: Row, position: Int) -> Lane {
  opaque

  claim result.is_at(slots, held, position) and result.slots.at(0) == slot_has(slots, 0, position)

  Lane {
    slots: Bits { listed: slots.map(row => row_has(row, position)) },
    held: row_has(held, position),
    outputs: Bits { listed: [] },
  }
}

// Whether a step did what the model does, at one position of the rows that it may change.
spec fn is_stepped(
  step: Step,
  inputs: [Bool],
  slots: [Row],
  held: Row,
  next_slots: [Row],
  next_held: Row,
  position: Int,
) -> Bool {
  (a, b) = (slot_has(slots, step.a, position), slot_has(slots, step.b, position))
  (c, h) = (slot_has(slots, step.c, position), row_has(held, position))
  row_has(next_held, position) == step.next_held(a, b, c, h)
    and (not step.writes()
      or slot_has(next_slots, step.to, position) == step.written(a, b, c, h, inputs))
}

spec fn Output.with_row(self, row: Row, is_kept: Bool, next: Output) -> Bool {
  next.ones == @ones + row_ones(row)
    and if is_kept {
      next.dropped == @dropped and next.rows == @rows + [row]
    } else {
      next.dropped == @dropped + [row] and next.rows == @rows
    }
}

spec fn Output.newest(self, is_kept: Bool) -> Row {
  (if is_kept { @rows.last() } else { @dropped.last() }) else zeros
}

spec fn may_send_row(steps: [Step], inputs: [[Row]], output: Int, tile: Int, row: Row) -> Bool {
  opaque

  every at in 0..tile_size {
    may_send(steps, bits_at(inputs, tile * tile_size + at), output, row_has(row, at))
  }
}

spec fn is_sent(
  step: Step,
  slots: [Row],
  output: Int,
  is_kept: Bool,
  before: Output,
  after: Output,
) -> Bool {
  if step.operation is :emit and step.to == output {
    step.a < slots.size and before.with_row(slots[step.a], is_kept, after)
  } else {
    identical(after, before)
  }
}

// What the machine has as it starts on a tile.
spec data Tile { inputs: List<List<Row>>, number: Int, slots: List<Row>, held: Row }

spec fn Tile.inputs_at(self, position: Int) -> [Bool] {
  bits_at(@inputs, @number * tile_size + position)
}

spec fn Tile.lane(self, steps: [Step], position: Int) -> Lane {
  opaque

  lane_at(@slots, @held, position).after_all(steps, @inputs_at(position))
}

spec fn Tile.leads_to(self, steps: [Step], slots: [Row], held: Row) -> Bool {
  opaque

  every at in 0..tile_size { @lane(steps, at).is_at(slots, held, at) }
}

// Whether an output has had what the model sends it in these steps.
spec fn Tile.sends(
  self,
  steps: [Step],
  output: Int,
  is_kept: Bool,
  before: Output,
  after: Output,
) -> Bool {
  opaque

  row = after.newest(is_kept)
  if emit_count(steps, output) == 0 { return identical(after, before) }
  emit_count(steps, output) > 1
    or (0 <= output <= u32.max_value()
      and before.with_row(row, is_kept, after)
      and every at in 0..tile_size { @lane(steps, at).outputs.at(output) == row_has(row, at) })
}

proof fn Tile.goes_on(
  self,
  done: [Step],
  step: Step,
  slots: [Row],
  held: Row,
  next_slots: [Row],
  next_held: Row,
) {
  require @leads_to(done, slots, held), next_slots.size == slots.size
  require every at in 0..tile_size {
    is_stepped(step, @inputs_at(at), slots, held, next_slots, next_held, at)
  }

  require every number in 0..slots.size {
    (step.writes() and number == step.to) or next_slots[number] == slots[number]
  }

  claim @leads_to(done + [step], next_slots, next_held)
}

proof fn Tile.sends_on(
  self,
  done: [Step],
  step: Step,
  slots: [Row],
  held: Row,
  output: Int,
  is_kept: Bool,
  first: Output,
  before: Output,
  after: Output,
) {
  require @leads_to(done, slots, held), @sends(done, output, is_kept, first, before)
  require is_sent(step, slots, output, is_kept, before, after)
  claim @sends(done + [step], output, is_kept, first, after)
}

proof fn Tile.ends(self, steps: [Step], output: Int, is_kept: Bool, before: Output, after: Output) {
  row = after.newest(is_kept)

  require @sends(steps, output, is_kept, before, after), emit_count(steps, output) == 1
  require @slots.size == 0 or @slots[0] == zeros

  claim before.with_row(row, is_kept, after) and may_send_row(steps, @inputs, output, @number, row)
}

// Whether an output has had its rows for the first few tiles.
spec fn Output.has_tiles(
  self,
  steps: [Step],
  inputs: [[Row]],
  number: Int,
  count: Int,
  first_kept: Int,
) -> Bool {
  opaque

  @sent().size == count
    and @dropped.size == min(count, first_kept)
    and @ones == ones_in(@sent())
    and every tile, row in @sent() { may_send_row(steps, inputs, number, tile, row) }
}

proof fn one_more_tile(
  before: Output,
  after: Output,
  steps: [Step],
  inputs: [[Row]],
  number: Int,
  tile: Int,
  first_kept: Int,
) {
  row = after.newest(tile >= first_kept)

  require before.has_tiles(steps, inputs, number, tile, first_kept)
  require before.with_row(row, tile >= first_kept, after),
    may_send_row(steps, inputs, number, tile, row)

  claim after.has_tiles(steps, inputs, number, tile + 1, first_kept)

  prove after.sent() == before.sent() + [row]
}

proof fn by_position(
  output: Output,
  steps: [Step],
  inputs: [[Row]],
  number: Int,
  count: Int,
  first_kept: Int,
) {
  require output.has_tiles(steps, inputs, number, count, first_kept)
  claim output.sent().size == count
    and output.dropped.size == min(count, first_kept)
    and output.ones == ones_in(output.sent())
  claim output.follows(steps, inputs, number, count * tile_size)
}

spec fn is_added(addends: (u64, u64), held: u64, sum: u64, carry: u64) -> Bool {
  sum == addends.0 ^ addends.1 ^ held and carry == majority(addends.0, addends.1, held)
}
