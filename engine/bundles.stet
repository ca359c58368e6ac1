// A bundle is what an array or a mask holds: some planes, and a circuit that reads them. Each of
// the things that can be done with one has its own file in bundles/.

part bundles/planes, bundles/drafts, bundles/storing, bundles/running, bundles/counting
part bundles/reading, bundles/sliding, specs/positions, proofs/bundles

import ../specs/binary
import ./batches {
  are_batches, are_kept, batch_bits, batch_size, batches_have, map_batches, ones_in_batches,
  total_ones,
}
import ./gates { Circuit, Gate, State, Wire, off, on }
import ./logic/numbers
import ./machine { Goal, Output, Program, Row, rows_have, tile_size }
import ./proofs/wires as wire_lemmas
import ./row_slides { Slide, Source, Stripes, all_stay_in, one_after_another, origin_after }
import ./schedule

// Some bits for each position, as the wires of a circuit whose inputs are planes. A bundle is
// *stored* if each of its wires is just an input or a constant.
pub type Bundle {
  pub readonly size: Size,
  pub readonly wires: List<Wire>,
  circuit: Circuit,
  pub readonly planes: List<Plane>,
}
  claim every plane in @planes { plane.is_counted(@size) }

// The lowest bits of a value, at every position. It takes no planes.
pub fn Bundle.constant(size: Size, value: i128, width: Size) -> Bundle {
  claim result.size == size and result.wires.size == width and result.planes.is_empty()
  claim every position in 0..size { result.number(position) == binary.low_bits(value, width) }

  Draft.new(size).finished(numbers.constant(value, width))
}

fn Bundle.is_computed(self, wire: Wire) -> Bool {
  not wire.is_constant() and @circuit.input_of(wire) is none
}

// The signals that have to be worked out, each once.
fn Bundle.computed(self) -> List<Wire> {
  var computed = List<Wire>()
  for wire in @wires {
    if @is_computed(wire) { computed.push_unique(wire.upright()) }
  }

  computed
}

// Where a signal's bits come from: one of the bundle's planes, or one of the computed signals.
type Supply = input(Size) | computed(Size)

// The wire has to be upright, and can't be a constant.
inline fn Bundle.supply_of(self, wire: Wire, computed: [Wire]) -> Supply {
  if @circuit.input_of(wire) is some(number) { return :input(number) }
  :computed(computed.find(wire) else panic("any other signal was computed"))
}

// Other wires of the same circuit. It keeps all the planes until it's settled.
pub fn Bundle.with_wires(self, take wires: List<Wire>) -> Bundle {
  claim result.size == @size and result.wires == wires
  claim every position in 0..@size { result.number(position) == @state_at(position).number(wires) }

  Bundle { ..self, wires }
}

// The batch that has a position, and the position within that batch.
fn Bundle.batch_at(self, position: Size) -> (Size, Size) {
  claim result.0 == position / batch_size(@size) and result.1 == position % batch_size(@size)

  (position >> batch_bits(@size), position & (batch_size(@size) - 1))
}
