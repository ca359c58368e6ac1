// Why gathering a plane keeps its bits, and why counts and totals have each position once.

part of bundles

proof fn counts_opposite(bundle: Bundle, wire: Wire) {
  claim bundle.ones(wire)
    == if wire.is_inverted() {
      bundle.size - bundle.ones(wire.upright())
    } else {
      bundle.ones(wire.upright())
    }
}

spec fn Plane.is_from(self, batches: [List<Output>], size: Size, number: Int) -> Bool {
  @is_counted(size) and every position in 0..size {
    @bit(size, position) == batches_have(batches, size, number, position)
  }
}

spec fn are_same_from(first: Int, batches: [List<Output>], earlier: [List<Output>]) -> Bool {
  batches.size == earlier.size and every batch, outputs in batches {
    outputs.size == earlier[batch].size and every number, output in outputs {
      number < first or identical(output, earlier[batch][number])
    }
  }
}

proof fn is_gathered(plane: Plane, batches: [List<Output>], size: Size, count: Int, number: Int) {
  require are_batches(batches, size, count),
    0 <= number < count,
    plane.batches.value.size == batches.size
  require every batch, outputs in batches { plane.batches.value[batch] == outputs[number].sent() }
  require plane.ones == ones_in_batches(batches, size, number, size)
  claim plane.is_from(batches, size, number)

  prove every position in 0..size {
    plane.bit(size, position) == batches_have(batches, size, number, position)
  }
}

// The sum of the first positions' lowest bits.
spec fn Bundle.total_below(self, place: Int, end: Int) -> Int {
  require 0 <= place <= @wires.size

  range_list(0, end).sum(position => @state_at(position).number(@wires[..place]))
}

proof fn totals_by_plane(bundle: Bundle, place: Int, end: Int) {
  require 0 <= place < bundle.wires.size, end >= 0
  decreases end
  claim bundle.total_below(place + 1, end)
    == bundle.total_below(place, end)
      + range_list(0, end).count(position => bundle.state_at(position).is_on(bundle.wires[place]))
        * pow2(place)

  if end > 0 {
    totals_by_plane(bundle, place, end - 1)
    wire_lemmas.one_more(bundle.wires, place)
    cases bundle.state_at(end - 1).is_on(bundle.wires[place])
  }
}
