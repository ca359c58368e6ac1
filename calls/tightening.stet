// Gives an array another range, which is either measured or chosen.

part of bitplanes

// The same values, in the smallest range that has them all. A tracked range allows for the worst
// case, so it keeps growing in a loop unless it's measured again.
pub fn Planes.tightened(self) -> Planes {
  claim result.has_same_values(self)
  claim if @size() > 0 {
    @has_value(result.range.low) and @has_value(result.range.high)
  } else {
    result.range == Range.only(0)
  }

  stored = @stored()
  stored.moved_to(stored.measured_range() else Range.only(0))
}

// The same values in a range that you choose. It fails if one of them is outside it.
pub fn Planes.with_range(self, range: Range) -> Planes fails Error {
  claim succeeds == @lies_in(range)
  claim if fails {
    fails :out_of_range(value) and @has_value(value) and not (range.low <= value <= range.high)
  }

  claim if succeeds { result.range == range and result.has_same_values(self) }

  if range.has(@range.low) and range.has(@range.high) { return @moved_to(range) }

  stored = @stored()
  if not stored.is_within(range) and stored.measured_range() is some(measured) {
    fail :out_of_range(if range.has(measured.low) { measured.high } else { measured.low })
  }

  stored.moved_to(range)
}

// This reads only the highest planes if the range's ends are round numbers.
fn Planes.is_within(self, range: Range) -> Bool {
  claim result == @lies_in(range)

  outside = @through((edit circuit, number) => [numbers.is_outside(edit circuit, number, range)])
  prove every position in 0..@size() {
    outside.state_at(position).is_on(outside.wires[0]) != (range.low <= @at(position) <= range.high)
  }

  outside.counts()[0] == 0
}

// From the least value to the greatest, or none if the array is empty.
fn Planes.measured_range(self) -> Range? {
  claim if result is some(range) {
    @lies_in(range) and @has_value(range.low) and @has_value(range.high)
  } else {
    @size() == 0
  }

  distances = @distances_above(@range.low, @plane_count())

  // Narrow values tend to repeat, so a sample often has both extremes, and checking that is cheap.
  if bundle_extremes.guess(distances) is some(guess) and @is_within(@range_at(guess)) {
    return @range_at(guess)
  }

  @range_at(try bundle_extremes.of_all(distances))
}

fn Planes.range_at(self, distances: (u64, u64)) -> Range {
  Range(@range.low + distances.0, @range.low + distances.1) catch _ {
    panic("every value is inside the tracked range")
  }
}

fn Planes.moved_to(self, range: Range) -> Planes {
  proved require @lies_in(range)
  claim result.range == range and result.has_same_values(self)

  width = range.plane_count()
  bits = @through((edit circuit, number) => numbers.widened(edit circuit, number, width))
  proof has_values(range, bits, position => @at(position))
  Planes.of(range, bits)
}
