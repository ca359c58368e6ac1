// Moves a bundle's bits to other positions, which no circuit can do.

part of bundles

// Slides that share a pass need no planes in between, but each may double the rows that are read.
const slides_per_pass = 3

// The number that comes from a position, or from a wall, which has the lowest bits of `wall`.
pub spec fn Bundle.number_from(self, origin: Int?, wall: Int) -> Int {
  if origin is some(position) { @number(position) } else { binary.low_bits(wall, @wires.size) }
}

pub spec fn Bundle.slides_to(self, moved: Bundle, slides: [Slide], wall: Int) -> Bool {
  moved.size == @size and moved.wires.size == @wires.size and every position in 0..@size {
    moved.number(position) == @number_from(origin_after(slides, position), wall)
  }
}

// The bits after each of the slides in turn.
pub fn Bundle.slid(self, slides: [Slide], wall: i128) -> Bundle {
  spec stay_in = every slide in slides { slide.stays_in(@size) }

  claim if stay_in { @slides_to(result, slides, wall) }

  var moved = self, done: Size = 0
  while done < slides.size {
    // The bits have been through the slides so far.
    invariant done <= slides.size and (not stay_in or @slides_to(moved, slides[..done], wall))

    spec before = moved
    pass = slides[done..min(done + slides_per_pass, slides.size)]
    if not moved.ignores(pass, wall) { moved = moved.slid_at_once(pass, wall) }
    proof if stay_in { slides_on(self, before, moved, slides[..done], pass, wall) }
    done += pass.size
  }

  moved
}

// Whether all the positions have the same bits, and so does any wall that the slides reach.
fn Bundle.ignores(self, slides: [Slide], wall: i128) -> Bool {
  claim if result { @slides_to(self, slides, wall) }

  if slides.any(slide => slide.has_wall()) {
    @wires == numbers.constant(wall, @wires.size)
  } else {
    @wires.all(wire => wire.is_constant())
  }
}

fn Bundle.slid_at_once(self, slides: [Slide], wall: i128) -> Bundle {
  spec stay_in = every slide in slides { slide.stays_in(@size) }

  claim if stay_in { @slides_to(result, slides, wall) }

  stored = @stored()
  wall_wires = numbers.constant(wall, @wires.size)
  sources = List.filled_by(
    @wires.size,
    place => stored.source_of(stored.wires[place], wall_wires[place] == on),
  )
  moved = Bundle.of_sources(@size, sources, slides)
  prove every position in 0..@size {
    if stay_in {
      moved.number(position) == @number_from(origin_after(slides, position), wall)
    }
  } by {
    all_stay_in(slides, @size, position)
    s = moved.state_at(position)
    if origin_after(slides, position) is some(origin) {
      wire_lemmas.same_bits(s, moved.wires, stored.state_at(origin), stored.wires)
    } else {
      wire_lemmas.same_bits(s, moved.wires, s, wall_wires)
    }
  }

  moved
}

fn Bundle.source_of(self, wire: Wire, wall: Bool) -> Source {
  require not @is_computed(wire)
  claim result.wall == wall
  claim every position in 0..@size { result.bit(position) == @state_at(position).is_on(wire) }

  batches = if @circuit.input_of(wire) is some(number) {
    @planes[number].batches.value[..]
  } else {
    []
  }

  Source { batches, batch_bits: batch_bits(@size), is_inverted: wire.is_inverted(), wall }
}

// A stored bundle, with a plane for each source once it's slid.
fn Bundle.of_sources(size: Size, sources: [Source], slides: [Slide]) -> Bundle {
  claim result.size == size and result.wires.size == sources.size
  claim every position in 0..size {
    every place, wire in result.wires {
      result.state_at(position).is_on(wire) == sources[place].bit(origin_after(slides, position))
    }
  }

  stripes = slides.map(slide => Stripes(slide))
  prove stripes.map(each => each.slide) == slides
  batches = map_batches(size, (start, end) => slid_batch(sources, stripes, start, end))
  prove every position in 0..size {
    every place, source in sources {
      batches_have(batches, size, place, position) == source.bit_after(stripes, position)
    }
  }

  Bundle.of_batches(size, sources.size, batches)
}

fn slid_batch(sources: [Source], slides: [Stripes], start: Size, end: Size) -> List<Output> {
  claim result.size == sources.size and are_kept(result)
  claim every place, output in result {
    output.is_complete(end - start) and every position in start..end {
      rows_have(output.sent(), position - start) == sources[place].bit_after(slides, position)
    }
  }

  sources.map(source => source.slid(slides, start, end))
}

proof fn slides_on(a: Bundle, b: Bundle, c: Bundle, first: [Slide], second: [Slide], wall: Int) {
  require a.slides_to(b, first, wall), b.slides_to(c, second, wall)
  require every slide in second { slide.stays_in(a.size) }
  claim a.slides_to(c, first + second, wall)

  prove every position in 0..a.size {
    c.number(position) == a.number_from(origin_after(first + second, position), wall)
  } by {
    all_stay_in(second, a.size, position)
    one_after_another(first, second, position)
  }
}
