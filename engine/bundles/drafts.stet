// Builds a new bundle on top of others.

part of bundles

// A circuit that's being built on top of other bundles, which all have its size.
pub type Draft {
  pub circuit: Circuit = Circuit.new(),
  pub readonly size: Size,
  planes: List<Plane> = [],
  inputs_by_label: Map<u64, Wire> = Map(),
}
  claim every plane in @planes { plane.is_counted(@size) }

pub fn Draft.new(size: Size) -> Draft { Draft { size } }

// Returns the bundle's wires in this circuit. Planes and gates that bundles share are used once.
pub fn Draft.include(edit self, bundle: Bundle) -> List<Wire> {
  require bundle.size == @size
  claim @extends(old self) and result.size == bundle.wires.size
  claim @planes.size
    <= old @planes.size + inputs_read(
      bundle.circuit,
      bundle.circuit.reader_counts(bundle.wires),
      bundle.circuit.gates.size,
    )
  claim every position: Size, s: State {
    if @is_at(position, s) { s.number(result) == bundle.number(position) }
  } by {
    wire_lemmas.same_bits(s, result, bundle.state_at(position), bundle.wires)
  }

  counts = bundle.circuit.reader_counts(bundle.wires)
  old_count = @circuit.gates.size
  var copies = List.filled(bundle.circuit.gates.size, off)
  for number, gate in bundle.circuit.gates {
    invariant @extends(old self)
    invariant @planes.size <= old @planes.size + inputs_read(bundle.circuit, counts, number)
    invariant every position: Size, s: State {
      if @is_at(position, s) {
        every done in 0..number {
          if gates.is_read(counts, done) {
            s.output(copies[done].gate()) == bundle.state_at(position).output(done)
          }
        }
      }
    }

    if not gates.is_read(counts, number) { continue }

    prove every position: Size, s: State {
      if number > 0 and @is_at(position, s) {
        gate.has_copies(s, bundle.state_at(position), copies)
      }
    }

    proof gates.obeys_gate(bundle.circuit, number)
    copies[number] = @copy_gate(bundle, gate, copies, old_count)
  }

  bundle.wires.map(wire => wire.moved(copies))
}

inline fn Draft.copy_gate(
  edit self,
  bundle: Bundle,
  gate: Gate,
  copies: [Wire],
  old_count: Size,
) -> Wire {
  proved require gate.is_well_formed() and bundle.size == @size
  claim @extends(old self) and @planes.size <= old @planes.size + Int(gate.kind is :input(_))
  claim every position: Size, s: State {
    source = bundle.state_at(position)
    if @is_at(position, s) and (gate.kind is :zero or gate.has_copies(s, source, copies)) {
      s.output(result.gate()) == source.answer(gate)
    }
  }

  match gate.kind {
    :zero => off
    :input(number) => @input_for(bundle.planes[number])
    else => @circuit.copy_gate(gate, copies, old_count)
  }
}

// The input that reads this plane, which is made if there's none yet.
fn Draft.input_for(edit self, plane: Plane) -> Wire {
  proved require plane.is_counted(@size)
  claim @extends(old self) and @planes.size <= old @planes.size + 1
  claim every position: Size, s: State {
    if @is_at(position, s) { s.output(result.gate()) == Int(plane.bit(@size, position)) }
  }

  // Comparing a Frozen with itself doesn't read its contents. An equal one is read in full, and
  // Stet has no test that tells the two apart.
  if @inputs_by_label.get(plane.label) is some(wire)
      and @circuit.input_of(wire) is some(known)
      and @planes[known] == plane {
    return wire
  }

  wire = @add_plane(plane)
  @inputs_by_label[plane.label] = wire
  wire
}

fn Draft.add_plane(edit self, plane: Plane) -> Wire {
  proved require plane.is_counted(@size)
  claim @extends(old self) and @planes.size == old @planes.size + 1
  claim every position: Size, s: State {
    if @is_at(position, s) {
      s.is_on(result) == plane.bit(@size, position) and s.output(result.gate()) == s.bit(result)
    }
  }

  @planes.push(plane)
  @circuit.input(@planes.size - 1)
}

pub fn Draft.finished(take self, take wires: List<Wire>) -> Bundle {
  claim result.size == @size and result.wires == wires and result.planes == @planes
  claim every position: Size { @is_at(position, result.state_at(position)) }

  Draft { circuit, size, planes, .. } = take self
  Bundle { size, wires, circuit, planes }
}
