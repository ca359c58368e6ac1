// A plain model of the machine, which works on one position. Nothing here is compiled.

part of machine

// Numbered bits. Any that isn't listed is clear.
pub spec data Bits { listed: List<Bool> }

pub spec fn Bits.at(self, number: Int) -> Bool {
  opaque

  @listed.get(number) else false
}

pub spec fn Bits.with_bit(self, number: u32, bit: Bool) -> Bits {
  opaque

  claim result.at(number) == bit
  claim every other: u32 { other == number or result.at(other) == @at(other) }

  numbers = range_list(0, max(@listed.size, number + 1))
  Bits { listed: numbers.map(other => if other == number { bit } else { @at(other) }) }
}

// One position of each slot, of the held row, and of the last row that was sent to each output.
pub spec data Lane { slots: Bits, held: Bool, outputs: Bits }

spec fn is_odd(a: Bool, b: Bool, c: Bool) -> Bool { (a != b) != c }

spec fn carries(a: Bool, b: Bool, c: Bool) -> Bool {
  if a == b { a } else { c }
}

pub spec fn Step.writes(self) -> Bool {
  @operation is not :emit | :hold | :hold_not | :carry | :carry_not_a | :carry_not_either
}

// What a step writes to its slot, if it has one.
pub spec fn Step.written(self, a: Bool, b: Bool, c: Bool, held: Bool, inputs: [Bool]) -> Bool {
  match @operation {
    :load => inputs.get(@a) else false
    :save => held
    :both => a and b
    :both_not_a => not a and b
    :both_not_either => not a and not b
    :choose => if held { a } else { b }
    :choose_not_b => if held { a } else { not b }
    :add | :sum => is_odd(a, b, held)
    :add_not_a | :sum_not_a => is_odd(not a, b, held)
    :add_not_either => is_odd(not a, not b, held)
    :add_product => is_odd(a, b and c, held)
    :emit | :hold | :hold_not | :carry | :carry_not_a | :carry_not_either => false
  }
}

pub spec fn Step.next_held(self, a: Bool, b: Bool, c: Bool, held: Bool) -> Bool {
  match @operation {
    :hold => a
    :hold_not => not a
    :add | :carry => carries(a, b, held)
    :add_not_a | :carry_not_a => carries(not a, b, held)
    :add_not_either | :carry_not_either => carries(not a, not b, held)
    :add_product => carries(a, b and c, held)
    else => held
  }
}

pub spec fn Lane.after(self, step: Step, inputs: [Bool]) -> Lane {
  (a, b, c) = (@slots.at(step.a), @slots.at(step.b), @slots.at(step.c))
  written = step.written(a, b, c, @held, inputs)
  Lane {
    slots: if step.writes() { @slots.with_bit(step.to, written) } else { @slots },
    held: step.next_held(a, b, c, @held),
    outputs: if step.operation is :emit { @outputs.with_bit(step.to, a) } else { @outputs },
  }
}

pub spec fn Lane.after_all(self, steps: [Step], inputs: [Bool]) -> Lane {
  last = steps.last() else return self
  @after_all(steps[..steps.size - 1], inputs).after(last, inputs)
}

// Whether the steps could send this bit to an output. The last tile may have left anything in the
// held row, and in any slot but the first.
pub spec fn may_send(steps: [Step], inputs: [Bool], output: Int, bit: Bool) -> Bool {
  opaque

  any start: Lane {
    not start.slots.at(0) and start.after_all(steps, inputs).outputs.at(output) == bit
  }
}

pub spec fn emit_count(steps: [Step], output: Int) -> Int {
  steps.count(step => step.operation is :emit and step.to == output)
}

// Whether it leaves zeros in the first slot, and sends each output one row for each tile.
pub spec fn Program.is_sound(self) -> Bool {
  (every step in @steps { step.to != 0 or not step.writes() })
    and every output in 0..@output_count { emit_count(@steps, output) == 1 }
}

// Each input's bit at one position.
pub spec fn bits_at(inputs: [[Row]], position: Int) -> [Bool] {
  opaque

  claim result.size == inputs.size
  claim every number, rows in inputs { result[number] == rows_have(rows, position) }

  inputs.map(rows => rows_have(rows, position))
}

// Whether each of the first positions has what the model gives for the inputs at that position.
pub spec fn Output.follows(self, steps: [Step], inputs: [[Row]], number: Int, size: Int) -> Bool {
  every position in 0..size {
    may_send(steps, bits_at(inputs, position), number, rows_have(@sent(), position))
  }
}
