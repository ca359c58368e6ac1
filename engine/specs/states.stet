// What a circuit means. Nothing here is compiled.
//
// A claim about a circuit is made of every state that the circuit allows, and so covers every
// position of every array. Adding a gate only rules states out, so what's known of the earlier
// wires stays true.

part of gates

// Whether each input and each signal is on, at one position. Any that isn't listed is off.
pub spec data State { inputs: List<Bool>, signals: List<Bool> }

pub spec fn State.input(self, number: Int) -> Bool { @inputs.get(number) else false }

pub spec fn State.signal(self, signal: Int) -> Bool {
  opaque

  claim if signal < 2 { not result }

  signal >= 2 and (@signals.get(signal) else false)
}

pub spec fn State.is_on(self, wire: Wire) -> Bool { @signal(wire.signal()) != wire.is_inverted() }

pub spec fn State.bit(self, wire: Wire) -> Int { Int(@is_on(wire)) }

// What a wire adds to a number if it's at this place.
pub spec fn State.worth(self, wire: Wire, place: Int) -> Int {
  if @is_on(wire) { pow2(place) } else { 0 }
}

// The unsigned number on some wires, which are listed lowest first.
pub spec fn State.number(self, bits: [Wire]) -> Int {
  claim 0 <= result < pow2(bits.size)

  top = bits.size - 1
  if top < 0 { 0 } else { @number(bits[..top]) + @worth(bits[top], top) }
}

// Whether the wires have the value's lowest bits.
pub spec fn State.spells(self, bits: [Wire], value: Int) -> Bool {
  @number(bits) == low_bits(value, bits.size)
}

// What a gate should give, from 0 to 3.
pub spec fn State.answer(self, gate: Gate) -> Int {
  [a, b, c, d] = gate.operands
  match gate.kind {
    :zero => 0
    :input(number) => Int(@input(number))
    :both => Int(@is_on(a) and @is_on(b))
    :choice => if @is_on(a) { @bit(b) } else { @bit(c) }
    :adder => @bit(a) + @bit(b) + @bit(c)
    :product_adder => @bit(a) + @bit(b) + Int(@is_on(c) and @is_on(d))
  }
}

// The number on a gate's two signals.
pub spec fn State.output(self, gate: Int) -> Int {
  Int(@signal(2 * gate)) + 2 * Int(@signal(2 * gate + 1))
}

pub spec fn State.obeys(self, number: Int, gate: Gate) -> Bool { @output(number) == @answer(gate) }

// Whether each gate's signals have its answer.
pub spec fn Circuit.allows(self, state: State) -> Bool {
  opaque

  every number, gate in @gates { state.obeys(number, gate) }
}

// Whether all that's known of the earlier circuit's states is true of this one's.
pub spec fn Circuit.extends(self, earlier: Circuit) -> Bool {
  every s: State {
    if @allows(s) { earlier.allows(s) }
  }
}

// The state that these inputs lead to. There always is one, so no claim holds for lack of states.
pub spec fn Circuit.state_for(self, inputs: [Bool]) -> State {
  opaque

  claim result.inputs == inputs and @allows(result)

  var state = State { inputs, signals: [false, false] }
  for number in 1..@gates.size {
    invariant state.inputs == inputs and state.signals.size == 2 * number
    invariant every done in 0..number { state.obeys(done, @gates[done]) }

    state = state.with_answer(state.answer(@gates[number]))
  }

  state
}

spec fn State.with_answer(self, answer: Int) -> State {
  opaque

  require @signals.size >= 2, 0 <= answer <= 3
  claim result.inputs == @inputs and result.signals.size == @signals.size + 2
  claim every signal in 0..@signals.size { result.signal(signal) == @signal(signal) }
  claim Int(result.signal(@signals.size)) + 2 * Int(result.signal(@signals.size + 1)) == answer

  State { ..self, signals: @signals + [answer % 2 == 1, answer >= 2] }
}

// Whether the state has these bits at the inputs that the circuit reads.
pub spec fn Circuit.is_fed(self, state: State, input_bit: fn(Size) -> Bool) -> Bool {
  every gate in @gates {
    if gate.kind is :input(number) and input_bit(number) returns bit { state.input(number) == bit }
  }
}

pub proof fn obeys_gate(circuit: Circuit, number: Int) {
  require 0 <= number < circuit.gates.size
  claim every s: State {
    if circuit.allows(s) { s.obeys(number, circuit.gates[number]) }
  }
}

// Whether the copy of a wire's gate has, in one state, what that gate has in its own circuit's.
pub spec fn Wire.has_copy(self, s: State, source: State, copies: [Wire]) -> Bool {
  @gate() < copies.size and s.output(copies[@gate()].gate()) == source.output(@gate())
}

pub spec fn Gate.has_copies(self, s: State, source: State, copies: [Wire]) -> Bool {
  [a, b, c, d] = @operands
  a.has_copy(s, source, copies)
    and b.has_copy(s, source, copies)
    and c.has_copy(s, source, copies)
    and d.has_copy(s, source, copies)
}
