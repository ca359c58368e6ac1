// Compiles a circuit into steps for the machine.
//
// The gates run in the order in which they were made, apart from those that no output needs. A
// plane is loaded just before its first use and emitted as soon as it's known, so that the traffic
// to memory is spread through the work, and few slots are in use at once.

part proofs/slots

import ./gates { Circuit, Gate, Signal, State, Wire, off }
import ./machine { Lane, Operation, Program, Step, emit_count, may_send }

type Slot = u32

// No step writes to this one.
const zeros_slot: Slot = 0

type Schedule {
  gates: [Gate],
  // For each signal, how many reads are still to come, and where it is if it's in a slot.
  reads_left: List<Size>,
  slots: List<Slot?>,
  held: Wire? = none,
  free_slots: List<Slot> = [],
  slot_count: Slot = 1,
  steps: List<Step>,
}
  claim every gate in @gates { gate.is_well_formed() }

// Whether, for any inputs, each output is sent its wire's bit, and never the opposite.
pub spec fn computes(program: Program, circuit: Circuit, outputs: [Wire]) -> Bool {
  program.is_sound() and program.output_count == outputs.size and every s: State {
    every output, wire in outputs {
      if circuit.allows(s) {
        not may_send(program.steps, s.inputs, output, not s.is_on(wire))
      }
    }
  }
}

pub fn compile(circuit: Circuit, outputs: [Wire]) -> Program {
  claim computes(result, circuit, outputs)

  var schedule = Schedule {
    gates: circuit.gates,
    reads_left: circuit.reader_counts(outputs),
    slots: List.filled(2 * circuit.gates.size, none),
    steps: [],
  }

  schedule.slots[off.signal()] = zeros_slot
  schedule.steps.reserve(2 * circuit.gates.size)

  var next_gate = 0
  order = outputs.sorted_indexes((a, b) => a.gate() < b.gate())
  for done, output in order {
    invariant every at in 0..done { order[at] <= u32.max_value() }
    invariant every at, number in order {
      if number <= u32.max_value() { emit_count(schedule.steps, number) == Int(at < done) }
    }

    invariant every t: Trial {
      if t.is_of(circuit.gates) { schedule.agrees(t) }
    }

    invariant every t: Trial {
      every at in 0..done {
        if t.is_of(circuit.gates) {
          t.lane(schedule.steps).outputs.at(order[at]) == t.state.is_on(outputs[order[at]])
        }
      }
    }

    wire = outputs[output]
    schedule.run_gates(next_gate, wire.gate() + 1)
    next_gate = wire.gate() + 1
    schedule.emit(wire, u32(output))
  }

  prove every output in 0..outputs.size { emit_count(schedule.steps, output) == 1 } by {
    prove order.has(output)
  }

  prove every output, wire in outputs {
    every s: State {
      if circuit.allows(s) {
        not may_send(schedule.steps, s.inputs, output, not s.is_on(wire))
      }
    }
  } by {
    prove order.has(output)
    sends_only(schedule.steps, circuit, output, wire)
  }

  Program { steps: schedule.steps, slot_count: schedule.slot_count, output_count: outputs.size }
}

fn Schedule.run_gates(edit self, start: Size, end: Size) {
  proved require @is_tidy()
  claim @follows(old self)

  for number in start..end { @run_gate(number) }
}

fn Schedule.run_gate(edit self, number: Size) {
  proved require @is_tidy()
  claim @follows(old self)

  if not gates.is_read(@reads_left, number) { return }

  [a, b, c, d] = @gates[number].operands
  match @gates[number].kind {
    :zero | :input(_) => {}
    :both => {
      step = @step_on([:both, :both_not_a, :both_not_either], a, b)
      @write(number, step)
    }
    :choice => {
      operation: Operation = if c.is_inverted() { :choose_not_b } else { :choose }
      step = Step { operation, a: @slot_of(b), b: @slot_of(c) }
      @hold(a)
      @write(number, step)
    }
    :adder if @held == a => @run_adder(number, b, c, a)
    :adder if @held == b => @run_adder(number, a, c, b)
    :adder => @run_adder(number, a, b, c)
    :product_adder => {
      step = Step { operation: :add_product, a: @slot_of(a), b: @slot_of(c), c: @slot_of(d) }
      @use_up(b)
      @write(number, step)
      @held = gates.carry_of(number)
    }
  }
}

// Adds a and b to the carry, and works out only those of the two bits that are read.
fn Schedule.run_adder(edit self, number: Size, a: Wire, b: Wire, carry: Wire) {
  proved require @is_tidy()
  proved require every t: Trial {
    if t.is_of(@gates) {
      t.state.output(number) == t.state.bit(a) + t.state.bit(b) + t.state.bit(carry)
    }
  }

  claim @follows(old self)

  if @reads_left[2 * number + 1] == 0 {
    step = @step_on([:sum, :sum_not_a, :sum], a, b)
    @hold(carry)
    @write(number, step)
    return
  }

  if @reads_left[2 * number] == 0 {
    step = @step_on([:carry, :carry_not_a, :carry_not_either], a, b)
    @use_up(carry)
    @finish_reads(number)
    push(edit @steps, step)
  } else {
    step = @step_on([:add, :add_not_a, :add_not_either], a, b)
    @use_up(carry)
    @write(number, step)
  }

  @held = gates.carry_of(number)
}

// The operations are for when none, one and both of the operands are inverted.
fn Schedule.step_on(edit self, operations: [Operation; 3], a: Wire, b: Wire) -> Step {
  proved require @is_tidy()
  claim @follows(old self) and @keeps_slots(old self)
  claim result.operation == operations[Int(a.is_inverted()) + Int(b.is_inverted())]
  claim if b.is_inverted() {
    @has(b, result.a) and @has(a, result.b)
  } else {
    @has(a, result.a) and @has(b, result.b)
  }

  (first, second) = if b.is_inverted() { (b, a) } else { (a, b) }
  operation = operations[Int(a.is_inverted()) + Int(b.is_inverted())]
  Step { operation, a: @slot_of(first), b: @slot_of(second) }
}

// Adds a gate's step, with a slot for its answer. That may be the slot of an operand.
fn Schedule.write(edit self, number: Size, step: Step) {
  proved require @is_tidy() and step.writes()
  require number > 0
  claim @is_tidy()
    and @gates == old @gates
    and @held == old @held
    and sends_the_same(@steps, old @steps)
  claim every t: Trial { t.lane(@steps).held == t.outcome(old @steps, step).1 }
  claim every t: Trial {
    if (old self).slots_agree(t) and t.outcome(old @steps, step).0 == t.state.signal(2 * number) {
      @slots_agree(t)
    }
  }

  @finish_reads(number)
  to = @new_slot()
  push(edit @steps, Step { ..step, to })
  if @reads_left[2 * number] > 0 { @slots[2 * number] = to } else { @free_slots.push(to) }
}

fn Schedule.emit(edit self, wire: Wire, output: u32) {
  proved require @is_tidy()
  claim @is_tidy() and @gates == old @gates
  claim every other: u32 {
    emit_count(@steps, other) == emit_count(old @steps, other) + Int(other == output)
  }

  claim every t: Trial {
    if t.is_of(@gates) and (old self).agrees(t) {
      @agrees(t)
        and identical(
          t.lane(@steps).outputs,
          t.lane(old @steps).outputs.with_bit(output, t.state.is_on(wire)),
        )
    }
  }

  var slot = @slot_of(wire)
  if wire.is_inverted() {
    to = @new_slot()
    push(edit @steps, Step { operation: :both_not_either, a: slot, b: slot, to })
    @free_slots.push(to)
    slot = to
  }

  push(edit @steps, Step { operation: :emit, a: slot, to: output })
  @finish_read(wire.signal())
}

// Holds the wire, after saving the carry that was held if it's still needed.
fn Schedule.hold(edit self, wire: Wire) {
  proved require @is_tidy()
  claim @follows(old self) and @keeps_slots(old self) and @held == wire

  if @held == wire { return }
  if @held is some(held) and @reads_left[held.signal()] > 0 { _ = @slot_of(held) }
  step = Step { operation: if wire.is_inverted() { :hold_not } else { :hold }, a: @slot_of(wire) }
  push(edit @steps, step)
  @held = wire
}

// Holds the wire for a step that replaces it, so it's saved if there's a later read.
fn Schedule.use_up(edit self, wire: Wire) {
  proved require @is_tidy()
  claim @follows(old self) and @keeps_slots(old self) and @held == wire

  @hold(wire)
  if @reads_left[wire.signal()] > 1 { _ = @slot_of(wire) }
}

// The slot that has the wire's signal, which is put in one if it's an input or a held carry.
fn Schedule.slot_of(edit self, wire: Wire) -> Slot {
  require @reads_left[wire.signal()] > 0
  proved require @is_tidy()
  claim @follows(old self) and @keeps_slots(old self) and @held == old @held and @has(wire, result)

  if @slots[wire.signal()] is some(slot) { return slot }

  to = @new_slot()
  if @gates[wire.gate()].kind is :input(input) and not wire.is_carry() {
    push(edit @steps, Step { operation: :load, a: u32(input), to })
  } else {
    if @held != wire.upright() { panic("a signal that's in no slot is held") }
    push(edit @steps, Step { operation: :save, to })
  }

  @slots[wire.signal()] = to
  to
}

fn Schedule.new_slot(edit self) -> Slot {
  proved require @is_tidy()
  claim @is_tidy() and @is_spare(result)

  if @free_slots.pop() is some(slot) { return slot }
  @slot_count += 1
  @slot_count - 1
}

fn Schedule.finish_reads(edit self, number: Size) {
  proved require @is_tidy()
  claim @is_tidy() and @has_no_more_live(old self)

  for wire in @gates[number].operands { @finish_read(wire.signal()) }
}

fn Schedule.finish_read(edit self, signal: Signal) {
  proved require @is_tidy()
  claim @is_tidy() and @has_no_more_live(old self)

  @reads_left[signal] -= 1
  if @reads_left[signal] == 0 and @slots[signal] is some(slot) and slot != zeros_slot {
    @free_slots.push(slot)
  }
}

inline fn push(edit steps: List<Step>, step: Step) {
  claim steps == old steps + [step]
  claim every t: Trial {
    identical(t.lane(steps), t.lane(old steps).after(step, t.state.inputs))
  }

  steps.push(step)
}
