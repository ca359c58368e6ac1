// Compiles a circuit into steps for the machine.
//
// The gates run in the order in which they were made, apart from those that no output needs. A
// plane is loaded just before its first use and emitted as soon as it's known, so that the traffic
// to memory is spread through the work, and few slots are in use at once.

import ./gates { Circuit, Gate, Signal, Wire, off }
import ./machine { Operation, Program, Step }

type Slot = u32

// No step writes to this one.
const zeros_slot: Slot = 0

type Schedule {
  gates: [Gate],
  // For each signal, how many reads are still to come, and where it is if it's in a slot.
  reads_left: List<Size>,
  slots: List<Slot?>,
  held: Wire? = none,
  free_slots: List<Slot> = [],
  slot_count: Slot = 1,
  steps: List<Step>,
}

pub fn compile(circuit: Circuit, outputs: [Wire]) -> Program {
  var schedule = Schedule {
    gates: circuit.gates,
    reads_left: circuit.reader_counts(outputs),
    slots: List.filled(2 * circuit.gates.size, none),
    steps: [],
  }

  schedule.slots[off.signal()] = zeros_slot
  schedule.steps.reserve(2 * circuit.gates.size)

  var next_gate = 0
  for output in outputs.sorted_indexes((a, b) => a.gate() < b.gate()) {
    wire = outputs[output]
    for number in next_gate..=wire.gate() { schedule.run_gate(number) }
    next_gate = wire.gate() + 1
    schedule.emit(wire, u32(output))
  }

  Program { steps: schedule.steps, slot_count: schedule.slot_count, output_count: outputs.size }
}

fn Schedule.run_gate(edit self, number: Size) {
  if not gates.is_read(@reads_left, number) { return }

  [a, b, c, d] = @gates[number].operands
  match @gates[number].kind {
    :zero | :input(_) => {}
    :both => {
      step = @step_on([:both, :both_not_a, :both_not_either], a, b)
      @write(number, step)
    }
    :choice => {
      operation: Operation = if c.is_inverted() { :choose_not_b } else { :choose }
      step = Step { operation, a: @slot_of(b), b: @slot_of(c) }
      @hold(a)
      @write(number, step)
    }
    :adder if @held == a => @run_adder(number, b, c, a)
    :adder if @held == b => @run_adder(number, a, c, b)
    :adder => @run_adder(number, a, b, c)
    :product_adder => {
      step = Step { operation: :add_product, a: @slot_of(a), b: @slot_of(c), c: @slot_of(d) }
      @use_up(b)
      @write(number, step)
      @held = gates.carry_of(number)
    }
  }
}

// Adds a and b to the carry, and works out only those of the two bits that are read.
fn Schedule.run_adder(edit self, number: Size, a: Wire, b: Wire, carry: Wire) {
  if @reads_left[2 * number + 1] == 0 {
    step = @step_on([:sum, :sum_not_a, :sum], a, b)
    @hold(carry)
    @write(number, step)
    return
  }

  if @reads_left[2 * number] == 0 {
    step = @step_on([:carry, :carry_not_a, :carry_not_either], a, b)
    @use_up(carry)
    @finish_reads(number)
    @steps.push(step)
  } else {
    step = @step_on([:add, :add_not_a, :add_not_either], a, b)
    @use_up(carry)
    @write(number, step)
  }

  @held = gates.carry_of(number)
}

// The operations are for when none, one and both of the operands are inverted.
fn Schedule.step_on(edit self, operations: [Operation; 3], a: Wire, b: Wire) -> Step {
  (first, second) = if b.is_inverted() { (b, a) } else { (a, b) }
  operation = operations[Int(a.is_inverted()) + Int(b.is_inverted())]
  Step { operation, a: @slot_of(first), b: @slot_of(second) }
}

// Adds a gate's step, with a slot for its answer. That may be the slot of an operand.
fn Schedule.write(edit self, number: Size, step: Step) {
  @finish_reads(number)
  to = @new_slot()
  @steps.push(Step { ..step, to })
  if @reads_left[2 * number] > 0 { @slots[2 * number] = to } else { @free_slots.push(to) }
}

fn Schedule.emit(edit self, wire: Wire, output: u32) {
  var slot = @slot_of(wire)
  if wire.is_inverted() {
    to = @new_slot()
    @steps.push(Step { operation: :both_not_either, a: slot, b: slot, to })
    @free_slots.push(to)
    slot = to
  }

  @steps.push(Step { operation: :emit, a: slot, to: output })
  @finish_read(wire.signal())
}

// Holds the wire, after saving the carry that was held if it's still needed.
fn Schedule.hold(edit self, wire: Wire) {
  if @held == wire { return }
  if @held is some(held) and @reads_left[held.signal()] > 0 { _ = @slot_of(held) }
  step = Step { operation: if wire.is_inverted() { :hold_not } else { :hold }, a: @slot_of(wire) }
  @steps.push(step)
  @held = wire
}

// Holds the wire for a step that replaces it, so it's saved if there's a later read.
fn Schedule.use_up(edit self, wire: Wire) {
  @hold(wire)
  if @reads_left[wire.signal()] > 1 { _ = @slot_of(wire) }
}

// The slot that has the wire's signal, which is put in one if it's an input or a held carry.
fn Schedule.slot_of(edit self, wire: Wire) -> Slot {
  if @slots[wire.signal()] is some(slot) { return slot }

  to = @new_slot()
  if @gates[wire.gate()].kind is :input(input) {
    @steps.push(Step { operation: :load, a: u32(input), to })
  } else {
    if @held != wire.upright() { panic("a signal that's in no slot is held") }
    @steps.push(Step { operation: :save, to })
  }

  @slots[wire.signal()] = to
  to
}

fn Schedule.new_slot(edit self) -> Slot {
  if @free_slots.pop() is some(slot) { return slot }
  @slot_count += 1
  @slot_count - 1
}

fn Schedule.finish_reads(edit self, number: Size) {
  for wire in @gates[number].operands { @finish_read(wire.signal()) }
}

fn Schedule.finish_read(edit self, signal: Signal) {
  @reads_left[signal] -= 1
  if @reads_left[signal] == 0 and @slots[signal] is some(slot) and slot != zeros_slot {
    @free_slots.push(slot)
  }
}
