// How planes are kept in memory, and how the work on them is shared among cores.

part positions

import parallel

import ./gates { Circuit, Gate, State, Wire, off }
import ./machine { Goal, Output, Program, Row, rows_have, tile_size }
import ./proofs/wires as wire_lemmas
import ./schedule

// How many of an array's positions a core takes at a time, as a power of two. Each batch of each
// plane has to be allocated and freed, so they're larger in an array that has enough to go around.
fn batch_bits(size: Size) -> Size { (u64(size).bit_width() - 4).clamp(16, 18) }

pub fn batch_size(size: Size) -> Size { 1 << batch_bits(size) }

// One bit of every position. Each plane has its own memory, so that arrays can share it, and so
// that a circuit reads only the planes that it needs.
pub type Plane {
  // A hash of how the plane was made. It's only a hint as to which planes are worth comparing.
  label: u64,
  ones: Size,
  batches: Frozen<List<List<Row>>>,
}

// Some bits for each position, as the wires of a circuit whose inputs are planes. A bundle is
// *stored* if each of its wires is just an input or a constant.
pub type Bundle {
  pub readonly size: Size,
  pub readonly wires: List<Wire>,
  circuit: Circuit,
  pub readonly planes: List<Plane>,
}

// A circuit that's being built on top of other bundles, which all have its size.
pub type Draft {
  pub circuit: Circuit = Circuit.new(),
  pub readonly size: Size,
  planes: List<Plane> = [],
  inputs_by_label: Map<u64, Wire> = Map(),
}

pub fn Draft.new(size: Size) -> Draft { Draft { size } }

// Returns the bundle's wires in this circuit. Planes and gates that bundles share are used once.
pub fn Draft.include(edit self, bundle: Bundle) -> List<Wire> {
  require bundle.size == @size
  claim @extends(old self) and result.size == bundle.wires.size
  claim every position: Size, s: State {
    if @is_at(position, s) { s.number(result) == bundle.number(position) }
  } by {
    wire_lemmas.same_bits(s, result, bundle.state_at(position), bundle.wires)
  }

  counts = bundle.circuit.reader_counts(bundle.wires)
  old_count = @circuit.gates.size
  var copies = List.filled(bundle.circuit.gates.size, off)
  for number, gate in bundle.circuit.gates {
    invariant @extends(old self)
    invariant every position: Size, s: State {
      if @is_at(position, s) {
        every done in 0..number {
          if gates.is_read(counts, done) {
            s.output(copies[done].gate()) == bundle.state_at(position).output(done)
          }
        }
      }
    }

    if not gates.is_read(counts, number) { continue }

    prove every position: Size, s: State {
      if number > 0 and @is_at(position, s) {
        gate.has_copies(s, bundle.state_at(position), copies)
      }
    }

    proof gates.obeys_gate(bundle.circuit, number)
    copies[number] = @copy_gate(bundle, gate, copies, old_count)
  }

  bundle.wires.map(wire => wire.moved(copies))
}

inline fn Draft.copy_gate(
  edit self,
  bundle: Bundle,
  gate: Gate,
  copies: [Wire],
  old_count: Size,
) -> Wire {
  proved require gate.is_well_formed() and bundle.size == @size
  claim @extends(old self)
  claim every position: Size, s: State {
    source = bundle.state_at(position)
    if @is_at(position, s) and (gate.kind is :zero or gate.has_copies(s, source, copies)) {
      s.output(result.gate()) == source.answer(gate)
    }
  }

  match gate.kind {
    :zero => off
    :input(number) => {
      plane = bundle.planes[number]
      prove every position: Size {
        bundle.state_at(position).answer(gate) == Int(plane.bit(@size, position))
      }

      @input_for(plane)
    }
    else => @circuit.copy_gate(gate, copies, old_count)
  }
}

// The input that reads this plane, which is made if there's none yet.
fn Draft.input_for(edit self, plane: Plane) -> Wire {
  claim @extends(old self)
  claim every position: Size, s: State {
    if @is_at(position, s) { s.output(result.gate()) == Int(plane.bit(@size, position)) }
  }

  // Comparing a Frozen with itself doesn't read its contents.
  if @inputs_by_label.get(plane.label) is some(wire)
      and @circuit.input_of(wire) is some(known)
      and @planes[known] == plane {
    return wire
  }

  wire = @add_plane(plane)
  @inputs_by_label[plane.label] = wire
  wire
}

fn Draft.add_plane(edit self, plane: Plane) -> Wire {
  claim @extends(old self)
  claim every position: Size, s: State {
    if @is_at(position, s) {
      s.is_on(result) == plane.bit(@size, position) and s.output(result.gate()) == s.bit(result)
    }
  }

  @planes.push(plane)
  @circuit.input(@planes.size - 1)
}

pub fn Draft.finished(take self, take wires: List<Wire>) -> Bundle {
  claim result.size == @size and result.wires == wires
  claim every position: Size { @is_at(position, result.state_at(position)) }

  Draft { circuit, size, planes, .. } = take self
  Bundle { size, wires, circuit, planes }
}

// A stored bundle. `fill` returns all its planes for the positions from a start up to an end.
pub inline fn Bundle.filled_by(
  size: Size,
  plane_count: Size,
  fill: pure fn(Size, Size) -> List<Output>,
) -> Bundle {
  planes = if plane_count > 0 { gather(map_batches(size, fill), plane_count, 0) } else { [] }
  var circuit = Circuit.new()
  wires = List.filled_by(plane_count, number => circuit.input(number))
  Bundle { size, wires, circuit, planes }
}

// Calls f on all cores, with the start and the end of each batch.
pub inline fn map_batches<R>(size: Size, f: pure fn(Size, Size) -> R) -> List<R> {
  step = batch_size(size)
  parallel.filled_by(size.ceil_div(step), number => {
    f(number * step, min(size, (number + 1) * step))
  })
}

// Regroups the outputs of all the batches by plane.
fn gather(take batches: List<List<Output>>, plane_count: Size, origin: u64) -> List<Plane> {
  var label = origin
  for outputs in batches {
    for output in outputs {
      label = mixed(mixed(label, u64(output.ones)), output.rows[0][0])
    }
  }

  List.filled_by(plane_count, plane => Plane {
    label: mixed(label, u64(plane)),
    ones: batches.sum(outputs => outputs[plane].ones),
    batches: Frozen.of(List.filled_by(batches.size, batch => batches[batch][plane].rows.take())),
  })
}

fn mixed(hash: u64, word: u64) -> u64 { (hash.rotate_left(23) ^ word) *% 0x9e37_79b9_7f4a_7c15 }

fn Bundle.is_computed(self, wire: Wire) -> Bool {
  @circuit.gates[wire.gate()].kind is not :zero | :input(_)
}

// The same bits, with a new plane for each signal that had to be computed.
pub fn Bundle.stored(self) -> Bundle {
  var computed = List<Wire>()
  for wire in @wires {
    if @is_computed(wire) { computed.push_unique(wire.upright()) }
  }

  var made = List<Plane>()
  if not computed.is_empty() {
    var origin = u64(@circuit.gates.size)
    for plane in @planes { origin = mixed(origin, plane.label) }
    made = gather(@run_all(computed, :rows), computed.size, origin)
  }

  var circuit = Circuit.new(), planes = List<Plane>(), wires = List<Wire>()
  for place, wire in @wires {
    wires.push(
      if wire.is_constant() {
        wire
      } else if @wires[..place].find_where(other => other.signal() == wire.signal())
          is some(first) {
        wires[first].upright().inverted_if(wire.is_inverted())
      } else {
        planes.push(match @circuit.gates[wire.gate()].kind {
          :input(number) => @planes[number]
          else => made[computed.find(wire.upright()) else panic("it was computed above")]
        })

        circuit.input(planes.size - 1).inverted_if(wire.is_inverted())
      }
    )
  }

  Bundle { size: @size, wires, circuit, planes }
}

// This is enough for a product of two 32-bit numbers. It also keeps a circuit from growing without
// end in a loop.
const max_deferred_gates_per_wire = 20

// The form in which to keep an operation's result. Memory is slower than gates, so a result is
// *deferred* if that keeps no more planes alive than storing it would: its circuit is kept, and
// runs as part of whatever reads it. A mask may keep two planes, which lets a pair be joined for
// free.
pub fn Bundle.settled(self) -> Bundle {
  (plane_count, gate_count) = @demands()
  is_small = plane_count <= max(@wires.size, 2)
  is_quick = gate_count <= max_deferred_gates_per_wire * @wires.size
  if is_small and is_quick { @pruned() } else { @stored() }
}

// The same bits, without the gates and the planes that they don't depend on.
pub fn Bundle.pruned(self) -> Bundle {
  claim result.has_same_bits(self)

  var draft = Draft.new(@size)
  wires = draft.include(self)
  draft.finished(wires)
}

// How many planes and how many gates it takes to work out the bits.
pub fn Bundle.demands(self) -> (Size, Size) {
  counts = @circuit.reader_counts(@wires)
  var plane_count = 0, gate_count = 0
  for number, gate in @circuit.gates {
    if not gates.is_read(counts, number) { continue }
    match gate.kind {
      :zero => {}
      :input(_) => plane_count += 1
      else => gate_count += 1
    }
  }

  (plane_count, gate_count)
}

// Some of the wires, as a bundle of their own.
pub fn Bundle.with_wires(self, take wires: List<Wire>) -> Bundle {
  Bundle { ..self, wires }.pruned()
}

// The program whose outputs are the wires.
pub fn Bundle.program(self) -> Program { schedule.compile(@circuit, @wires) }

// Runs one of this bundle's programs on a part of a batch, which starts at a tile.
pub fn Bundle.run(
  self,
  program: Program,
  start: Size,
  end: Size,
  goal: Goal = :rows,
) -> List<Output> {
  require start % tile_size == 0, start < end

  (batch, first) = @batch_at(start)
  inputs = @planes.map(plane => plane.batches.value[batch][first / tile_size..])
  program.run(inputs, end - start, goal)
}

// The batch that has a position, and the position within that batch.
fn Bundle.batch_at(self, position: Size) -> (Size, Size) {
  (position >> batch_bits(@size), position & (batch_size(@size) - 1))
}

fn Bundle.run_all(self, wires: [Wire], goal: Goal) -> List<List<Output>> {
  program = schedule.compile(@circuit, wires)
  map_batches(@size, (start, end) => @run(program, start, end, goal))
}

// At how many positions each wire is on.
pub fn Bundle.counts(self) -> List<Size> {
  computed = @wires.filter(wire => @is_computed(wire)).map(wire => wire.upright())
  batches = if computed.is_empty() { [] } else { @run_all(computed, :counts) }
  var next = 0
  @wires.map(wire => {
    ones = match @circuit.gates[wire.gate()].kind {
      :zero => 0
      :input(number) => @planes[number].ones
      else => {
        next += 1
        batches.sum(outputs => outputs[next - 1].ones)
      }
    }

    if wire.is_inverted() { @size - ones } else { ones }
  })
}

// The bits at one position, as an unsigned number.
pub fn Bundle.number_at(self, position: Size) -> u64 {
  require position < @size

  (batch, at) = @batch_at(position)
  var number: u64 = 0
  if @circuit.gates.size == @planes.size + 1 {
    // There are no gates to work out.
    for place, wire in @wires {
      is_set = @circuit.gates[wire.gate()].kind is :input(plane) and @planes[plane].has(batch, at)
      number |= u64(Int(is_set != wire.is_inverted())) << place
    }
  } else {
    for place, is_set in @circuit.evaluate(@wires, plane => @planes[plane].has(batch, at)) {
      number |= u64(Int(is_set)) << place
    }
  }

  number
}

fn Plane.has(self, batch: Size, position: Size) -> Bool {
  row = @batches.value[batch][position / tile_size]
  ((row[position % tile_size / 64] >> (position % 64)) & 1) != 0
}
