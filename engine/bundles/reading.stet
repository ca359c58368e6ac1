// Reads a bundle at one position, without compiling its circuit.

part of bundles

// The bits at one position, as an unsigned number.
pub fn Bundle.number_at(self, position: Size) -> u64 {
  require position < @size
  claim result == @number(position)

  (batch, at) = @batch_at(position)
  var number: u64 = 0
  for place, wire in @wires {
    invariant number == @state_at(position).number(@wires[..place])

    is_set = match @circuit.input_of(wire) {
      some(plane) => @planes[plane].has(batch, at)
      none if wire.is_constant() => false
      none => return @computed_at(position)
    }

    number = with_top_bit(number, place, is_set != wire.is_inverted())
  }

  number
}

fn Bundle.computed_at(self, position: Size) -> u64 {
  claim result == @number(position)

  (batch, at) = @batch_at(position)
  inputs = @planes.map(plane => plane.has(batch, at))
  prove every number, plane in @planes { inputs[number] == @state_at(position).input(number) } by {
    unfold plane.bit(@size, position)
  }

  var number: u64 = 0
  for place, is_set in @circuit.evaluate(@wires, input => inputs[input]) {
    invariant number == @state_at(position).number(@wires[..place])

    number = with_top_bit(number, place, is_set)
  }

  number
}

inline fn with_top_bit(number: u64, place: Size, is_set: Bool) -> u64 {
  require place < 64
  proved require number < pow2(place)
  claim result == number + if is_set { pow2(place) } else { 0 } by { pow2_is_shift(place) }

  number | (u64(Int(is_set)) << place)
}
