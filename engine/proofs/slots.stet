// What stays true of a schedule as it grows.

part of schedule

// Whether a signal is in a slot, and may still be read.
spec fn Schedule.is_live(self, signal: Int) -> Bool {
  0 <= signal < @slots.size
    and signal < @reads_left.size
    and @slots[signal] is not none
    and (signal == 0 or @reads_left[signal] > 0)
}

spec fn Schedule.has(self, wire: Wire, slot: Slot) -> Bool {
  @is_live(wire.signal()) and @slots[wire.signal()] == slot
}

spec fn Schedule.slot(self, signal: Int) -> Slot { (@slots.get(signal) else none) else zeros_slot }

// No slot has two uses at once, and no step writes to the slot of zeros.
spec fn Schedule.is_tidy(self) -> Bool {
  @has(off, zeros_slot)
    and (every slot in @free_slots { 0 < slot < @slot_count })
    and (every j in 0..@free_slots.size {
      every i in 0..j { @free_slots[i] != @free_slots[j] }
    })
    and (every signal in 0..@slots.size {
      if @is_live(signal) {
        @slot(signal) < @slot_count and every slot in @free_slots { slot != @slot(signal) }
      }
    })
    and (every a in 0..@slots.size {
      every b in 0..@slots.size {
        if a != b and @is_live(a) and @is_live(b) { @slot(a) != @slot(b) }
      }
    })
    and every step in @steps { step.to != zeros_slot or not step.writes() }
}

// Whether a slot has been taken, and has nothing in it yet.
spec fn Schedule.is_spare(self, spare: Slot) -> Bool {
  0 < spare < @slot_count
    and (every slot in @free_slots { slot != spare })
    and every signal in 0..@slots.size {
      if @is_live(signal) { @slot(signal) != spare }
    }
}

// The circuit's state at one position, and what the machine has there before its first step.
spec data Trial { state: State, start: Lane }

spec fn Trial.lane(self, steps: [Step]) -> Lane {
  opaque

  @start.after_all(steps, @state.inputs)
}

// What a step would write if it came next, and what it would hold.
spec fn Trial.outcome(self, steps: [Step], step: Step) -> (Bool, Bool) {
  lane = @lane(steps)
  (a, b, c) = (lane.slots.at(step.a), lane.slots.at(step.b), lane.slots.at(step.c))
  (step.written(a, b, c, lane.held, @state.inputs), step.next_held(a, b, c, lane.held))
}

// Whether the state obeys these gates, and the machine starts with its slot of zeros.
spec fn Trial.is_of(self, gates: [Gate]) -> Bool {
  not @lane([]).slots.at(zeros_slot) and every number, gate in gates { @state.obeys(number, gate) }
}

spec fn Schedule.slots_agree(self, t: Trial) -> Bool {
  every signal in 0..@slots.size {
    if @is_live(signal) {
      t.lane(@steps).slots.at(@slot(signal)) == t.state.signal(signal)
    }
  }
}

spec fn Schedule.held_agrees(self, t: Trial) -> Bool {
  wire = @held else return true
  t.lane(@steps).held == t.state.is_on(wire)
}

// After the steps so far, the machine has each signal where the schedule says that it is.
spec fn Schedule.agrees(self, t: Trial) -> Bool { @slots_agree(t) and @held_agrees(t) }

spec fn sends_the_same(steps: [Step], earlier: [Step]) -> Bool {
  (every output: u32 { emit_count(steps, output) == emit_count(earlier, output) })
    and every t: Trial { identical(t.lane(steps).outputs, t.lane(earlier).outputs) }
}

// What every method but `emit` keeps true.
spec fn Schedule.follows(self, earlier: Schedule) -> Bool {
  @is_tidy()
    and @gates == earlier.gates
    and sends_the_same(@steps, earlier.steps)
    and every t: Trial {
      if t.is_of(earlier.gates) and earlier.agrees(t) { @agrees(t) }
    }
}

// No signal has left its slot.
spec fn Schedule.keeps_slots(self, earlier: Schedule) -> Bool {
  @reads_left == earlier.reads_left
    and @slots.size == earlier.slots.size
    and every signal, slot in earlier.slots { slot is none or @slots[signal] == slot }
}

spec fn Schedule.has_no_more_live(self, earlier: Schedule) -> Bool {
  every signal in 0..@slots.size {
    if @is_live(signal) { earlier.is_live(signal) }
  }
}

proof fn sends_only(steps: [Step], circuit: Circuit, output: Int, wire: Wire) {
  require every t: Trial {
    if t.is_of(circuit.gates) { t.lane(steps).outputs.at(output) == t.state.is_on(wire) }
  }

  claim every s: State {
    if circuit.allows(s) { not may_send(steps, s.inputs, output, not s.is_on(wire)) }
  } by {
    unfold may_send(steps, s.inputs, output, not s.is_on(wire))
    prove every start: Lane {
      start.slots.at(0) or start.after_all(steps, s.inputs).outputs.at(output) == s.is_on(wire)
    } by {
      t = Trial { state: s, start }
      unfold circuit.allows(s)
      unfold t.lane([])
      unfold t.lane(steps)
      prove t.is_of(circuit.gates)
    }
  }
}
