// Moves a bundle's bits to other positions, which no circuit can do.

part of bundles

// Slides that share a pass need no planes in between, but each may double the rows that are read.
const slides_per_pass = 3

// The bits after each of the slides in turn. A wall has the lowest bits of `wall`.
pub fn Bundle.slid(self, slides: [Slide], wall: i128) -> Bundle {
  var moved = self
  for pass in slides.chunks(slides_per_pass) {
    if not moved.ignores(pass, wall) { moved = moved.stored().slid_at_once(pass, wall) }
  }

  moved
}

// Whether all the positions have the same bits, and so does any wall that the slides reach.
fn Bundle.ignores(self, slides: [Slide], wall: i128) -> Bool {
  if slides.any(slide => slide.before is none or slide.after is none) {
    @wires == numbers.constant(wall, @wires.size)
  } else {
    @wires.all(wire => wire.is_constant())
  }
}

fn Bundle.slid_at_once(self, slides: [Slide], wall: i128) -> Bundle {
  stripes = slides.map(slide => Stripes(slide))
  wall_wires = numbers.constant(wall, @wires.size)
  batches = map_batches(@size, (start, end) => List.filled_by(@wires.size, place => {
    @source_of(@wires[place], wall_wires[place] == on).slid(stripes, start, end)
  }))

  Bundle.of_batches(@size, @wires.size, batches)
}

fn Bundle.source_of(self, wire: Wire, wall: Bool) -> Source {
  require not @is_computed(wire)

  batches = if @circuit.input_of(wire) is some(number) {
    @planes[number].batches.value[..]
  } else {
    []
  }

  Source { batches, batch_bits: batch_bits(@size), is_inverted: wire.is_inverted(), wall }
}
