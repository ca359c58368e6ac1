// Counts and totals over all of a bundle's positions, without storing anything.

part of bundles

// At how many positions each wire is on.
pub fn Bundle.counts(self) -> List<Size> {
  claim result.size == @wires.size and every place, wire in @wires { result[place] == @ones(wire) }

  computed = @computed()
  totals = @counts_for(computed)
  var counts = List<Size>.filled(@wires.size, 0)
  for place, wire in @wires {
    ones = if wire.is_constant() {
      0
    } else {
      match @supply_of(wire.upright(), computed) {
        :input(number) => {
          plane = @planes[number]
          prove @is_stored_in(wire.upright(), plane)
          plane.ones
        }

        :computed(number) => totals[number]
      }
    }

    prove ones == @ones(wire.upright())
    proof counts_opposite(self, wire)
    counts[place] = if wire.is_inverted() { @size - ones } else { ones }
  }

  counts
}

fn Bundle.counts_for(self, wires: [Wire]) -> List<Size> {
  claim result.size == wires.size and every number, wire in wires { result[number] == @ones(wire) }

  if wires.is_empty() { [] } else { total_ones(@run_all(wires, :counts), @size, wires.size) }
}

// The sum of all the positions' unsigned numbers.
pub fn Bundle.total(self) -> i128 {
  claim result == range_list(0, @size).sum(position => @number(position))

  var total: i128 = 0
  for place, count in @counts() {
    invariant total == @total_below(place, @size)

    total += i128(count) << place
    proof {
      totals_by_plane(self, place, @size)
      pow2_is_shift(place)
    }
  }

  total
}
