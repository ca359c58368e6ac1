import random

import ./machine { row_words }
import ./packing
import ./unpacking

// Plane k has the k-th word at every 64 positions.
fn repeating(size: Size, words: [u64]) -> Bundle {
  batches = map_batches(size, (start, end) => words.map(word => {
    Output.of(List.filled((end - start).ceil_div(tile_size), [word; row_words]), end - start)
  }))

  Bundle.of_batches(size, words.size, batches)
}

test "storing a bundle keeps its bits, and shares the planes that it can" {
  size = each(0, 4, tile_size + 4, batch_size(0) + 4)
  var draft = Draft.new(size)
  [a, b] = draft.include(repeating(size, [0xaaaa_aaaa_aaaa_aaaa, 0xcccc_cccc_cccc_cccc])) else {
    panic("there are two planes")
  }

  both = draft.circuit.both(a, b)
  bundle = draft.finished([both.inverted(), on, a.inverted(), both, off])
  expect bundle.demands() == (2, 1) and bundle.stored().demands() == (2, 0)
  for form in [bundle, bundle.stored(), bundle.pruned()] {
    expect form.counts() == [size / 4 * 3, size, size / 2, size / 4, 0]
    if size > 0 {
      expect List.filled_by(4, at => form.number_at(size - 4 + at)) == [7, 3, 7, 10]
    }
  }
}

test "a draft takes in a plane or a gate only once" {
  var first = Draft.new(64)
  inputs = first.include(repeating(64, [3, 5]))
  both = first.circuit.both(inputs[0], inputs[1])
  bundle = first.finished([both])

  var second = Draft.new(64)
  wires = second.include(bundle) + second.include(bundle)
  expect wires[0] == wires[1] and second.finished(wires).demands() == (2, 1)
}

test "planes that have the same label aren't taken for each other" {
  (a, b) = (repeating(64, [3]), repeating(64, [5]))
  forged = Bundle { ..b, planes: [Plane { ..b.planes[0], label: a.planes[0].label }] }
  var draft = Draft.new(64)
  wires = draft.include(a) + draft.include(forged)
  expect draft.finished(wires).number_at(1) == 1
}

fn plainly_slid(values: [u8], slide: Slide, wall: u8) -> List<u8> {
  List.filled_by(values.size, position => {
    side = if position % slide.period < slide.cut { slide.before } else { slide.after }
    if side is some(distance) { values[position + distance] } else { wall }
  })
}

// Each side comes round from the other, stays where it is or takes the wall.
fn random_slide(edit rng: random.Rng, period: Size) -> Slide {
  cut = 1 + rng.below(period - 1)
  before = [some(period - cut), 0, none][rng.below(3)]
  Slide { period, cut, before, after: [some(-cut), 0, none][rng.below(3)] }
}

test "slides move bits across words, tiles and batches" {
  period = each(2, 3, 63, 64, 65, 4095, 4096, 4097, 10_000, 70_001)
  size = (batch_size(0) + tile_size).round_up(period)
  var rng = random.new(period)
  values = List.filled_by(size, _ => u8(rng.below(8)))
  for count in 0..=2 * slides_per_pass + 1 {
    moves = List.filled_by(count, at => random_slide(edit rng, [period, size][at % 2]))
    var expected = values
    for slide in moves { expected = plainly_slid(expected, slide, 5) }

    moved = packing.pack(values, 3).slid(moves, -3)
    expect unpacking.unpack(moved, u8(0)) == expected
    expect moved.total() == expected.sum(value => Int(value))
  }
}

test "a wire can be slid whether it's inverted, constant or computed" {
  var draft = Draft.new(4)
  inputs = draft.include(repeating(4, [0b1010, 0b1100]))
  both = draft.circuit.both(inputs[0], inputs[1])
  bundle = draft.finished([inputs[0].inverted(), on, off, both])
  moved = bundle.slid([Slide { period: 4, cut: 3, before: 1, after: none }], 4)
  expect unpacking.unpack(moved, u8(0)) == [2, 3, 10, 4]
}

test "a constant gets planes only from a wall that differs from it" {
  five = Draft.new(4).finished([on, off, on])
  turn = Slide { period: 4, cut: 3, before: 1, after: -3 }
  push = Slide { ..turn, after: none }
  expect five.slid([turn], 0).planes.is_empty() and five.slid([push], 5).planes.is_empty()
  expect unpacking.unpack(five.slid([push], 0), u8(0)) == [5, 5, 5, 0]
}
