// Chooses whether a result is stored or deferred, and puts it in that form.

part of bundles

// This is enough for a product of two 32-bit numbers. It also keeps a circuit from growing without
// end in a loop.
const max_deferred_gates_per_wire = 20

// The form in which to keep an operation's result. Memory is slower than gates, so a result is
// *deferred* if that keeps no more planes alive than storing it would, apart from the spare ones
// that it's allowed: its circuit is kept, and runs as part of whatever reads it.
pub fn Bundle.settled(self, spare_planes: Size = 0) -> Bundle {
  claim result.has_same_bits(self) and result.planes.size <= @wires.size + spare_planes

  (plane_count, gate_count) = @demands()
  is_small = plane_count <= @wires.size + spare_planes
  is_quick = gate_count <= max_deferred_gates_per_wire * @wires.size
  if is_small and is_quick { @pruned() } else { @stored() }
}

// How many planes and how many gates it takes to work out the bits.
pub fn Bundle.demands(self) -> (Size, Size) {
  claim result.0 == inputs_read(@circuit, @circuit.reader_counts(@wires), @circuit.gates.size)

  counts = @circuit.reader_counts(@wires)
  var plane_count = 0, gate_count = 0
  for number, gate in @circuit.gates {
    if not gates.is_read(counts, number) { continue }
    match gate.kind {
      :zero => {}
      :input(_) => plane_count += 1
      else => gate_count += 1
    }
  }

  (plane_count, gate_count)
}

// The same bits, without the gates and the planes that they don't depend on.
pub fn Bundle.pruned(self) -> Bundle {
  claim result.planes.size
    <= inputs_read(@circuit, @circuit.reader_counts(@wires), @circuit.gates.size)
  claim result.has_same_bits(self)

  var draft = Draft.new(@size)
  wires = draft.include(self)
  draft.finished(wires)
}

// The same bits, with a new plane for each signal that had to be computed.
pub fn Bundle.stored(self) -> Bundle {
  claim result.planes.size <= @wires.size
  claim result.size == @size and result.wires.size == @wires.size
  claim every position in 0..@size { result.number(position) == @number(position) } by {
    wire_lemmas.same_bits(result.state_at(position), result.wires, @state_at(position), @wires)
  }

  computed = @computed()
  made = @planes_for(computed)
  var draft = Draft.new(@size), wires = List.filled(@wires.size, off)
  for place, wire in @wires {
    invariant draft.size == @size and draft.planes.size <= place
    invariant every position: Size, s: State {
      if position < @size and draft.is_at(position, s) {
        every done in 0..place {
          s.is_on(wires[done]) == @state_at(position).is_on(@wires[done])
        }
      }
    }

    wires[place] = if wire.is_constant() {
      wire
    } else if @wires[..place].find_where(other => other.signal() == wire.signal()) is some(first) {
      wires[first].inverted_if(@wires[first].is_inverted() != wire.is_inverted())
    } else {
      draft.add_plane(@plane_of(wire.upright(), computed, made)).inverted_if(wire.is_inverted())
    }
  }

  draft.finished(wires)
}

// Works out a new plane for each wire.
fn Bundle.planes_for(self, wires: [Wire]) -> List<Plane> {
  claim result.size == wires.size
    and every number, plane in result { @is_stored_in(wires[number], plane) }

  if wires.is_empty() { return [] }

  gather(@run_all(wires, :rows), @size, wires.size, label_seed: @label_seed())
}

// A signal's plane, which is either an input or one of those that were made.
fn Bundle.plane_of(self, wire: Wire, computed: [Wire], made: [Plane]) -> Plane {
  proved require not wire.is_inverted()
  proved require made.size == computed.size
    and every number, plane in made { @is_stored_in(computed[number], plane) }
  claim @is_stored_in(wire, result)

  match @supply_of(wire, computed) {
    :input(number) => @planes[number]
    :computed(number) => made[number]
  }
}
