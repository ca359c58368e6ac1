// A plane in memory, and how planes are made and labeled.

part of bundles

// One bit of every position. Each plane has its own memory, so that arrays can share it, and so
// that a circuit reads only the planes that it needs.
pub type Plane {
  // A hash of how the plane was made. It's only a hint as to which planes are worth comparing.
  label: u64,
  ones: Size,
  batches: Frozen<List<List<Row>>>,
}

inline fn Plane.has(self, batch: Size, position: Size) -> Bool {
  claim batch < @batches.value.size and result == rows_have(@batches.value[batch], position)

  row = @batches.value[batch][position / tile_size]
  ((row[position % tile_size / 64] >> (position % 64)) & 1) != 0
}

// A stored bundle, with a plane for each output. No circuit made them, so their labels have no
// seed.
internal fn Bundle.of_batches(
  size: Size,
  plane_count: Size,
  take batches: List<List<Output>>,
) -> Bundle {
  proved require are_batches(batches, size, plane_count)
    and every outputs in batches { are_kept(outputs) }
  claim result.size == size and result.wires.size == plane_count and result.is_lean()
  claim every position in 0..size {
    every place, wire in result.wires {
      result.state_at(position).is_on(wire) == batches_have(batches, size, place, position)
    }
  }

  planes = gather(batches, size, plane_count)
  var draft = Draft.new(size), wires = List.filled(plane_count, off)
  for place, plane in planes {
    invariant draft.size == size and draft.planes.size == place
    invariant every position: Size, s: State {
      if draft.is_at(position, s) {
        every done in 0..place { s.is_on(wires[done]) == planes[done].bit(size, position) }
      }
    }

    wires[place] = draft.add_plane(plane)
  }

  draft.finished(wires)
}

// Regroups the outputs of all the batches by plane. Each label mixes a sample of the outputs into
// the seed, which tells apart planes that look alike but were computed from different ones.
fn gather(
  take batches: List<List<Output>>,
  size: Size,
  plane_count: Size,
  label_seed: u64 = 0,
) -> List<Plane> {
  proved require are_batches(batches, size, plane_count)
    and every outputs in batches { are_kept(outputs) }
  claim result.size == plane_count
    and every number, plane in result { plane.is_from(batches, size, number) }

  var label = label_seed
  for outputs in batches {
    for output in outputs {
      label = mixed(mixed(label, u64(output.ones)), output.rows[0][0])
    }
  }

  spec given = batches
  ones = total_ones(batches, size, plane_count)
  var planes = List<Plane>()
  planes.reserve_exact(plane_count)
  for number in 0..plane_count {
    invariant planes.size == number
      and every done, plane in planes { plane.is_from(given, size, done) }
    invariant are_same_from(number, batches, given)

    rows = take_rows(edit batches, number)
    plane = Plane { label: mixed(label, u64(number)), ones: ones[number], batches: Frozen.of(rows) }
    proof is_gathered(plane, given, size, plane_count, number)
    planes.push(plane)
  }

  planes
}

// Moves one output's rows out of each batch.
fn take_rows(edit batches: [List<Output>], number: Size) -> List<List<Row>> {
  claim are_same_from(number + 1, batches, old batches) and result.size == batches.size
  claim every batch, outputs in old batches {
    number < outputs.size and result[batch] == outputs[number].rows
  }

  var taken = List<List<Row>>()
  taken.reserve_exact(batches.size)
  for batch in 0..batches.size { taken.push(batches[batch][number].rows.take()) }

  taken
}

// A hash of this bundle's circuit and planes, for the labels of the planes that it computes.
fn Bundle.label_seed(self) -> u64 {
  var seed = u64(@circuit.gates.size)
  for plane in @planes { seed = mixed(seed, plane.label) }
  seed
}

fn mixed(hash: u64, word: u64) -> u64 { (hash.rotate_left(23) ^ word) *% 0x9e37_79b9_7f4a_7c15 }
