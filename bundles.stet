// How planes are kept in memory, and how the work on them is shared among cores.

part moves, positions, proofs/batches

import parallel

import ./binary
import ./gates { Circuit, Gate, State, Wire, off, on }
import ./logic/numbers
import ./machine { Goal, Output, Program, Row, rows_have, tile_size }
import ./proofs/wires as wire_lemmas
import ./schedule
import ./slides { Slide, Source, Stripes, all_stay_in, one_after_another, origin_after }

// How many of an array's positions a core takes at a time, as a power of two. Each batch of each
// plane has to be allocated and freed, so they're larger in an array that has enough to go around.
fn batch_bits(size: Size) -> Size { (u64(size).bit_width() - 4).clamp(16, 18) }

pub fn batch_size(size: Size) -> Size {
  claim result == 1 << 16 or result == 1 << 17 or result == 1 << 18

  1 << batch_bits(size)
}

// One bit of every position. Each plane has its own memory, so that arrays can share it, and so
// that a circuit reads only the planes that it needs.
pub type Plane {
  // A hash of how the plane was made. It's only a hint as to which planes are worth comparing.
  label: u64,
  ones: Size,
  batches: Frozen<List<List<Row>>>,
}

// Some bits for each position, as the wires of a circuit whose inputs are planes. A bundle is
// *stored* if each of its wires is just an input or a constant.
pub type Bundle {
  pub readonly size: Size,
  pub readonly wires: List<Wire>,
  circuit: Circuit,
  pub readonly planes: List<Plane>,
}
  claim every plane in @planes { plane.is_counted(@size) }

// A circuit that's being built on top of other bundles, which all have its size.
pub type Draft {
  pub circuit: Circuit = Circuit.new(),
  pub readonly size: Size,
  planes: List<Plane> = [],
  inputs_by_label: Map<u64, Wire> = Map(),
}
  claim every plane in @planes { plane.is_counted(@size) }

pub fn Draft.new(size: Size) -> Draft { Draft { size } }

// Returns the bundle's wires in this circuit. Planes and gates that bundles share are used once.
pub fn Draft.include(edit self, bundle: Bundle) -> List<Wire> {
  require bundle.size == @size
  claim @extends(old self) and result.size == bundle.wires.size
  claim @planes.size
    <= old @planes.size + inputs_read(
      bundle.circuit,
      bundle.circuit.reader_counts(bundle.wires),
      bundle.circuit.gates.size,
    )
  claim every position: Size, s: State {
    if @is_at(position, s) { s.number(result) == bundle.number(position) }
  } by {
    wire_lemmas.same_bits(s, result, bundle.state_at(position), bundle.wires)
  }

  counts = bundle.circuit.reader_counts(bundle.wires)
  old_count = @circuit.gates.size
  var copies = List.filled(bundle.circuit.gates.size, off)
  for number, gate in bundle.circuit.gates {
    invariant @extends(old self)
    invariant @planes.size <= old @planes.size + inputs_read(bundle.circuit, counts, number)
    invariant every position: Size, s: State {
      if @is_at(position, s) {
        every done in 0..number {
          if gates.is_read(counts, done) {
            s.output(copies[done].gate()) == bundle.state_at(position).output(done)
          }
        }
      }
    }

    if not gates.is_read(counts, number) { continue }

    prove every position: Size, s: State {
      if number > 0 and @is_at(position, s) {
        gate.has_copies(s, bundle.state_at(position), copies)
      }
    }

    proof gates.obeys_gate(bundle.circuit, number)
    copies[number] = @copy_gate(bundle, gate, copies, old_count)
  }

  bundle.wires.map(wire => wire.moved(copies))
}

inline fn Draft.copy_gate(
  edit self,
  bundle: Bundle,
  gate: Gate,
  copies: [Wire],
  old_count: Size,
) -> Wire {
  proved require gate.is_well_formed() and bundle.size == @size
  claim @extends(old self) and @planes.size <= old @planes.size + Int(gate.kind is :input(_))
  claim every position: Size, s: State {
    source = bundle.state_at(position)
    if @is_at(position, s) and (gate.kind is :zero or gate.has_copies(s, source, copies)) {
      s.output(result.gate()) == source.answer(gate)
    }
  }

  match gate.kind {
    :zero => off
    :input(number) => @input_for(bundle.planes[number])
    else => @circuit.copy_gate(gate, copies, old_count)
  }
}

// The input that reads this plane, which is made if there's none yet.
fn Draft.input_for(edit self, plane: Plane) -> Wire {
  proved require plane.is_counted(@size)
  claim @extends(old self) and @planes.size <= old @planes.size + 1
  claim every position: Size, s: State {
    if @is_at(position, s) { s.output(result.gate()) == Int(plane.bit(@size, position)) }
  }

  // Comparing a Frozen with itself doesn't read its contents. An equal one is read in full, and
  // Stet has no test that tells the two apart.
  if @inputs_by_label.get(plane.label) is some(wire)
      and @circuit.input_of(wire) is some(known)
      and @planes[known] == plane {
    return wire
  }

  wire = @add_plane(plane)
  @inputs_by_label[plane.label] = wire
  wire
}

fn Draft.add_plane(edit self, plane: Plane) -> Wire {
  proved require plane.is_counted(@size)
  claim @extends(old self) and @planes.size == old @planes.size + 1
  claim every position: Size, s: State {
    if @is_at(position, s) {
      s.is_on(result) == plane.bit(@size, position) and s.output(result.gate()) == s.bit(result)
    }
  }

  @planes.push(plane)
  @circuit.input(@planes.size - 1)
}

pub fn Draft.finished(take self, take wires: List<Wire>) -> Bundle {
  claim result.size == @size and result.wires == wires and result.planes == @planes
  claim every position: Size { @is_at(position, result.state_at(position)) }

  Draft { circuit, size, planes, .. } = take self
  Bundle { size, wires, circuit, planes }
}

// A stored bundle, with a plane for each output.
internal fn Bundle.of_batches(
  size: Size,
  plane_count: Size,
  take batches: List<List<Output>>,
) -> Bundle {
  proved require are_batches(batches, size, plane_count)
    and every outputs in batches { are_kept(outputs) }
  claim result.size == size and result.wires.size == plane_count and result.is_lean()
  claim every position in 0..size {
    every place, wire in result.wires {
      result.state_at(position).is_on(wire) == batches_have(batches, size, place, position)
    }
  }

  planes = gather(batches, size, plane_count, 0)
  var draft = Draft.new(size), wires = List.filled(plane_count, off)
  for place, plane in planes {
    invariant draft.size == size and draft.planes.size == place
    invariant every position: Size, s: State {
      if draft.is_at(position, s) {
        every done in 0..place { s.is_on(wires[done]) == planes[done].bit(size, position) }
      }
    }

    wires[place] = draft.add_plane(plane)
  }

  draft.finished(wires)
}

// Calls f on all cores, with the start and the end of each batch.
pub inline fn map_batches<R>(size: Size, f: pure fn(Size, Size) -> R) -> List<R> {
  step = batch_size(size)
  parallel.filled_by(size.ceil_div(step), number => {
    f(number * step, min(size, (number + 1) * step))
  })
}

// Regroups the outputs of all the batches by plane.
fn gather(
  take batches: List<List<Output>>,
  size: Size,
  plane_count: Size,
  origin: u64,
) -> List<Plane> {
  proved require are_batches(batches, size, plane_count)
    and every outputs in batches { are_kept(outputs) }
  claim result.size == plane_count
    and every number, plane in result { plane.is_from(batches, size, number) }

  var label = origin
  for outputs in batches {
    for output in outputs {
      label = mixed(mixed(label, u64(output.ones)), output.rows[0][0])
    }
  }

  spec given = batches
  ones = total_ones(batches, size, plane_count)
  var planes = List<Plane>()
  planes.reserve_exact(plane_count)
  for number in 0..plane_count {
    invariant planes.size == number
      and every done, plane in planes { plane.is_from(given, size, done) }
    invariant are_same_from(number, batches, given)

    rows = take_rows(edit batches, number)
    plane = Plane { label: mixed(label, u64(number)), ones: ones[number], batches: Frozen.of(rows) }
    proof is_gathered(plane, given, size, plane_count, number)
    planes.push(plane)
  }

  planes
}

// Moves one output's rows out of each batch.
fn take_rows(edit batches: [List<Output>], number: Size) -> List<List<Row>> {
  claim are_same_from(number + 1, batches, old batches) and result.size == batches.size
  claim every batch, outputs in old batches {
    number < outputs.size and result[batch] == outputs[number].rows
  }

  var taken = List<List<Row>>()
  taken.reserve_exact(batches.size)
  for batch in 0..batches.size { taken.push(batches[batch][number].rows.take()) }

  taken
}

// How many bits each output has set, in all the batches.
fn total_ones(batches: [List<Output>], _size: Size, output_count: Size) -> List<Size> {
  proved require are_batches(batches, _size, output_count)
  claim result.size == output_count
    and every number, ones in result { ones == ones_in_batches(batches, _size, number, _size) }

  var totals = List<Size>.filled(output_count, 0)
  for number in 0..output_count {
    var total = 0
    for batch, outputs in batches {
      invariant total == ones_in_batches(batches, _size, number, batches_end(_size, batch))

      total += outputs[number].ones
      proof counts_batch(batches, _size, number, batch, batches_end(_size, batch + 1))
    }

    totals[number] = total
  }

  totals
}

fn mixed(hash: u64, word: u64) -> u64 { (hash.rotate_left(23) ^ word) *% 0x9e37_79b9_7f4a_7c15 }

fn Bundle.is_computed(self, wire: Wire) -> Bool {
  not wire.is_constant() and @circuit.input_of(wire) is none
}

// The signals that have to be worked out, each once.
fn Bundle.computed(self) -> List<Wire> {
  var computed = List<Wire>()
  for wire in @wires {
    if @is_computed(wire) { computed.push_unique(wire.upright()) }
  }

  computed
}

// The same bits, with a new plane for each signal that had to be computed.
pub fn Bundle.stored(self) -> Bundle {
  claim result.planes.size <= @wires.size
  claim result.size == @size and result.wires.size == @wires.size
  claim every position in 0..@size { result.number(position) == @number(position) } by {
    wire_lemmas.same_bits(result.state_at(position), result.wires, @state_at(position), @wires)
  }

  computed = @computed()
  made = @planes_for(computed)
  var draft = Draft.new(@size), wires = List.filled(@wires.size, off)
  for place, wire in @wires {
    invariant draft.size == @size and draft.planes.size <= place
    invariant every position: Size, s: State {
      if position < @size and draft.is_at(position, s) {
        every done in 0..place {
          s.is_on(wires[done]) == @state_at(position).is_on(@wires[done])
        }
      }
    }

    wires[place] = if wire.is_constant() {
      wire
    } else if @wires[..place].find_where(other => other.signal() == wire.signal()) is some(first) {
      wires[first].inverted_if(@wires[first].is_inverted() != wire.is_inverted())
    } else {
      draft.add_plane(@plane_of(wire.upright(), computed, made)).inverted_if(wire.is_inverted())
    }
  }

  draft.finished(wires)
}

// Works out a new plane for each wire.
fn Bundle.planes_for(self, wires: [Wire]) -> List<Plane> {
  claim result.size == wires.size
    and every number, plane in result { @is_stored_in(wires[number], plane) }

  if wires.is_empty() { return [] }

  var origin = u64(@circuit.gates.size)
  for plane in @planes { origin = mixed(origin, plane.label) }
  gather(@run_all(wires, :rows), @size, wires.size, origin)
}

// A signal's plane, which is either an input or one of those that were made.
fn Bundle.plane_of(self, wire: Wire, computed: [Wire], made: [Plane]) -> Plane {
  proved require not wire.is_inverted()
  proved require made.size == computed.size
    and every number, plane in made { @is_stored_in(computed[number], plane) }
  claim @is_stored_in(wire, result)

  if @circuit.input_of(wire) is some(number) { return @planes[number] }
  made[computed.find(wire) else panic("any other signal was computed")]
}

// This is enough for a product of two 32-bit numbers. It also keeps a circuit from growing without
// end in a loop.
const max_deferred_gates_per_wire = 20

// The form in which to keep an operation's result. Memory is slower than gates, so a result is
// *deferred* if that keeps no more planes alive than storing it would, apart from the spare ones
// that it's allowed: its circuit is kept, and runs as part of whatever reads it.
pub fn Bundle.settled(self, spare_planes: Size = 0) -> Bundle {
  claim result.has_same_bits(self) and result.planes.size <= @wires.size + spare_planes

  (plane_count, gate_count) = @demands()
  is_small = plane_count <= @wires.size + spare_planes
  is_quick = gate_count <= max_deferred_gates_per_wire * @wires.size
  if is_small and is_quick { @pruned() } else { @stored() }
}

// The same bits, without the gates and the planes that they don't depend on.
pub fn Bundle.pruned(self) -> Bundle {
  claim result.planes.size
    <= inputs_read(@circuit, @circuit.reader_counts(@wires), @circuit.gates.size)
  claim result.has_same_bits(self)

  var draft = Draft.new(@size)
  wires = draft.include(self)
  draft.finished(wires)
}

// How many planes and how many gates it takes to work out the bits.
pub fn Bundle.demands(self) -> (Size, Size) {
  claim result.0 == inputs_read(@circuit, @circuit.reader_counts(@wires), @circuit.gates.size)

  counts = @circuit.reader_counts(@wires)
  var plane_count = 0, gate_count = 0
  for number, gate in @circuit.gates {
    if not gates.is_read(counts, number) { continue }
    match gate.kind {
      :zero => {}
      :input(_) => plane_count += 1
      else => gate_count += 1
    }
  }

  (plane_count, gate_count)
}

// Other wires of the same circuit. It keeps all the planes until it's settled.
pub fn Bundle.with_wires(self, take wires: List<Wire>) -> Bundle {
  claim result.size == @size and result.wires == wires
  claim every position in 0..@size { result.number(position) == @state_at(position).number(wires) }

  Bundle { ..self, wires }
}

// The program whose outputs are the wires.
pub fn Bundle.program(self) -> Program {
  claim @is_program_for(@wires, result)

  schedule.compile(@circuit, @wires)
}

// Runs one of this bundle's programs on a part of a batch, which starts at a tile.
fn Bundle.run(self, program: Program, start: Size, end: Size, goal: Goal) -> List<Output> {
  require start % tile_size == 0, start < end, @batch_at(start).1 + end - start <= batch_size(@size)
  claim every wires: List<Wire> {
    if @is_program_for(wires, program) {
      @gives(wires, start, end, result) and (goal is :counts or are_kept(result))
    }
  }

  (batch, first) = @batch_at(start)
  inputs = @planes.map(plane => plane.batches.value[batch][first / tile_size..])
  prove every position in start..end {
    machine.bits_at(inputs, position - start) == @state_at(position).inputs
  }

  program.run(inputs, end - start, goal)
}

// Runs the bundle's own program on a part of a batch, which starts at a tile.
internal fn Bundle.rows_of(self, program: Program, start: Size, end: Size) -> List<Output> {
  proved require @is_program_for(@wires, program)
  claim result.size == @wires.size and are_kept(result)
  claim every output in result { output.is_complete(end - start) }
  claim every position in start..end {
    machine.number_in(result, position - start) == @number(position)
  }

  @run(program, start, end, :rows)
}

// The batch that has a position, and the position within that batch.
fn Bundle.batch_at(self, position: Size) -> (Size, Size) {
  claim result.0 == position / batch_size(@size) and result.1 == position % batch_size(@size)

  (position >> batch_bits(@size), position & (batch_size(@size) - 1))
}

fn Bundle.run_all(self, wires: [Wire], goal: Goal) -> List<List<Output>> {
  claim are_batches(result, @size, wires.size)
  claim goal is :counts or every outputs in result { are_kept(outputs) }
  claim every position in 0..@size {
    every number, wire in wires {
      batches_have(result, @size, number, position) == @state_at(position).is_on(wire)
    }
  } by {
    unfold batches_have(result, @size, number, position)
  }

  program = schedule.compile(@circuit, wires)
  map_batches(@size, (start, end) => @run(program, start, end, goal))
}

// At how many positions each wire is on.
pub fn Bundle.counts(self) -> List<Size> {
  claim result.size == @wires.size and every place, wire in @wires { result[place] == @ones(wire) }

  computed = @computed()
  totals = @counts_for(computed)
  var counts = List<Size>.filled(@wires.size, 0)
  for place, wire in @wires {
    ones = if wire.is_constant() {
      0
    } else if @circuit.input_of(wire) is some(number) {
      plane = @planes[number]
      prove @is_stored_in(wire.upright(), plane)
      plane.ones
    } else {
      totals[computed.find(wire.upright()) else panic("any other signal was computed")]
    }

    prove ones == @ones(wire.upright())
    proof counts_opposite(self, wire)
    counts[place] = if wire.is_inverted() { @size - ones } else { ones }
  }

  counts
}

fn Bundle.counts_for(self, wires: [Wire]) -> List<Size> {
  claim result.size == wires.size and every number, wire in wires { result[number] == @ones(wire) }

  if wires.is_empty() { [] } else { total_ones(@run_all(wires, :counts), @size, wires.size) }
}

// The sum of all the positions' unsigned numbers.
pub fn Bundle.total(self) -> i128 {
  claim result == range_list(0, @size).sum(position => @number(position))

  var total: i128 = 0
  for place, count in @counts() {
    invariant total == @total_below(place, @size)

    total += i128(count) << place
    proof {
      totals_by_plane(self, place, @size)
      pow2_is_shift(place)
    }
  }

  total
}

// The bits at one position, as an unsigned number.
pub fn Bundle.number_at(self, position: Size) -> u64 {
  require position < @size
  claim result == @number(position)

  (batch, at) = @batch_at(position)
  var number: u64 = 0
  for place, wire in @wires {
    invariant number == @state_at(position).number(@wires[..place])

    is_set = match @circuit.input_of(wire) {
      some(plane) => @planes[plane].has(batch, at)
      none if wire.is_constant() => false
      none => return @computed_at(position)
    }

    number = with_top_bit(number, place, is_set != wire.is_inverted())
  }

  number
}

fn Bundle.computed_at(self, position: Size) -> u64 {
  claim result == @number(position)

  (batch, at) = @batch_at(position)
  inputs = @planes.map(plane => plane.has(batch, at))
  prove every number, plane in @planes { inputs[number] == @state_at(position).input(number) } by {
    unfold plane.bit(@size, position)
  }

  var number: u64 = 0
  for place, is_set in @circuit.evaluate(@wires, input => inputs[input]) {
    invariant number == @state_at(position).number(@wires[..place])

    number = with_top_bit(number, place, is_set)
  }

  number
}

inline fn with_top_bit(number: u64, place: Size, is_set: Bool) -> u64 {
  require place < 64
  proved require number < pow2(place)
  claim result == number + if is_set { pow2(place) } else { 0 } by { pow2_is_shift(place) }

  number | (u64(Int(is_set)) << place)
}

inline fn Plane.has(self, batch: Size, position: Size) -> Bool {
  claim batch < @batches.value.size and result == rows_have(@batches.value[batch], position)

  row = @batches.value[batch][position / tile_size]
  ((row[position % tile_size / 64] >> (position % 64)) & 1) != 0
}
