import ./gates { off, on }
import ./machine { row_words }

// Plane k has the k-th word at every 64 positions.
fn repeating(size: Size, words: [u64]) -> Bundle {
  batches = map_batches(size, (start, end) => words.map(word => {
    Output.of(List.filled((end - start).ceil_div(tile_size), [word; row_words]), end - start)
  }))

  Bundle.of_batches(size, words.size, batches)
}

test "storing a bundle keeps its bits, and shares the planes that it can" {
  size = each(0, 4, tile_size + 4, batch_size(0) + 4)
  var draft = Draft.new(size)
  [a, b] = draft.include(repeating(size, [0xaaaa_aaaa_aaaa_aaaa, 0xcccc_cccc_cccc_cccc])) else {
    panic("there are two planes")
  }

  both = draft.circuit.both(a, b)
  bundle = draft.finished([both.inverted(), on, a.inverted(), both, off])
  expect bundle.demands() == (2, 1) and bundle.stored().demands() == (2, 0)
  for form in [bundle, bundle.stored(), bundle.pruned()] {
    expect form.counts() == [size / 4 * 3, size, size / 2, size / 4, 0]
    if size > 0 {
      expect List.filled_by(4, at => form.number_at(size - 4 + at)) == [7, 3, 7, 10]
    }
  }
}

test "a draft takes in a plane or a gate only once" {
  var first = Draft.new(64)
  inputs = first.include(repeating(64, [3, 5]))
  both = first.circuit.both(inputs[0], inputs[1])
  bundle = first.finished([both])

  var second = Draft.new(64)
  wires = second.include(bundle) + second.include(bundle)
  expect wires[0] == wires[1] and second.finished(wires).demands() == (2, 1)
}

test "planes that have the same label aren't taken for each other" {
  (a, b) = (repeating(64, [3]), repeating(64, [5]))
  forged = Bundle { ..b, planes: [Plane { ..b.planes[0], label: a.planes[0].label }] }
  var draft = Draft.new(64)
  wires = draft.include(a) + draft.include(forged)
  expect draft.finished(wires).number_at(1) == 1
}
