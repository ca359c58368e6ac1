// What a bundle has at each position. Nothing here is compiled.

part of bundles

spec fn Plane.bit(self, size: Size, position: Int) -> Bool {
  opaque

  step = batch_size(size)
  @batches.value.get(position / step) is some(rows) and rows_have(rows, position % step)
}

spec fn Plane.is_counted(self, size: Size) -> Bool {
  opaque

  @ones == range_list(0, size).count(position => @bit(size, position))
}

// The state of its circuit, whose inputs are its planes' bits at this position and no other.
pub spec fn Bundle.state_at(self, position: Int) -> State {
  opaque

  claim @circuit.allows(result) and result.inputs.size == @planes.size
  claim feeds(@planes, @size, position, result)

  @circuit.state_for(@planes.map(plane => plane.bit(@size, position)))
}

spec fn feeds(planes: [Plane], size: Size, position: Int, s: State) -> Bool {
  every number, plane in planes { s.input(number) == plane.bit(size, position) }
}

// The unsigned number on its wires.
pub spec fn Bundle.number(self, position: Int) -> Int { @state_at(position).number(@wires) }

// At how many positions a wire is on.
pub spec fn Bundle.ones(self, wire: Wire) -> Int {
  range_list(0, @size).count(position => @state_at(position).is_on(wire))
}

pub spec fn Bundle.is_program_for(self, wires: [Wire], program: Program) -> Bool {
  opaque

  schedule.computes(program, @circuit, wires)
}

// Whether the outputs have just what the wires do, from one position up to another.
pub spec fn Bundle.gives(self, wires: [Wire], start: Int, end: Int, outputs: [Output]) -> Bool {
  outputs.size == wires.size and every number, output in outputs {
    output.is_complete(end - start) and every position in start..end {
      rows_have(output.sent(), position - start) == @state_at(position).is_on(wires[number])
    }
  }
}

// Whether a plane has what a wire does.
spec fn Bundle.is_stored_in(self, wire: Wire, plane: Plane) -> Bool {
  plane.is_counted(@size) and every position in 0..@size {
    plane.bit(@size, position) == @state_at(position).is_on(wire)
  }
}

// Whether it keeps no more planes alive than it has wires.
pub spec fn Bundle.is_lean(self) -> Bool { @planes.size <= @wires.size }

pub spec fn Bundle.has_same_bits(self, other: Bundle) -> Bool {
  @size == other.size
    and @wires.size == other.wires.size
    and every position in 0..@size { @number(position) == other.number(position) }
}

// Whether a state has the bits of the draft's planes at this position.
pub spec fn Draft.feeds(self, position: Int, s: State) -> Bool {
  feeds(@planes, @size, position, s)
}

pub spec fn Draft.is_at(self, position: Int, s: State) -> Bool {
  @circuit.allows(s) and @feeds(position, s)
}

pub spec fn Draft.extends(self, earlier: Draft) -> Bool {
  @size == earlier.size
    and @circuit.extends(earlier.circuit)
    and earlier.planes.is_prefix_of(@planes)
}

// How many of the first gates are inputs that are read.
spec fn inputs_read(circuit: Circuit, reader_counts: [Size], end: Int) -> Int {
  decreases max(end, 0)
  require end <= circuit.gates.size, reader_counts.size == 2 * circuit.gates.size

  if end <= 0 { return 0 }
  is_input = circuit.gates[end - 1].kind is :input(_)
  inputs_read(circuit, reader_counts, end - 1)
    + Int(is_input and reader_counts[2 * end - 2] + reader_counts[2 * end - 1] > 0)
}
