import masks
import random

import ./machine { row_words }

const input_count = 6

// A circuit whose gates mostly read recent wires, as real ones do, and some of its wires.
fn random_circuit(edit rng: random.Rng, gate_count: Size) -> (Circuit, List<Wire>) {
  var circuit = Circuit.new()
  var wires = [off].list() + List.filled_by(input_count, input => circuit.input(input))
  for _ in 0..gate_count {
    picked = List.filled_by(4, _ => {
      back = rng.below(if rng.below(2) == 0 { 3 } else { wires.size })
      wires[wires.size - 1 - back].inverted_if(rng.below(4) == 0)
    })

    (a, b, c, d) = (picked[0], picked[1], picked[2], picked[3])
    (sum, carry) = match rng.below(4) {
      0 => (a, circuit.both(a, b))
      1 => (a, circuit.choose(a, b, c))
      2 => circuit.add_bits(a, b, c)
      else => circuit.add_product(a, b, c, d)
    }

    wires.extend([sum, carry])
  }

  outputs = List.filled_by(rng.below(8), _ => {
    wires[rng.below(wires.size)].inverted_if(rng.below(2) == 0)
  })

  (circuit, outputs)
}

test "a compiled circuit gives the answers of its gates, for every input" {
  // Position p gets the bits of p as its inputs.
  inputs = List.filled_by(input_count, input => {
    word = masks.bitmask_x64(position => ((position >> input) & 1) != 0)
    [[word; row_words]].list()
  })

  var rng = random.new(each(0..4))
  for _ in 0..500 {
    (circuit, wires) = random_circuit(edit rng, rng.below(40))
    outputs = compile(circuit, wires).run(inputs.map(rows => rows[..]), 64, :rows)
    for position in 0..64 {
      expected = circuit.evaluate(wires, input => ((position >> input) & 1) != 0)
      expect outputs.map(output => ((output.rows[0][0] >> position) & 1) != 0) == expected
    }
  }
}

test "a ripple of adders keeps its carry held, and reuses its slots" {
  var circuit = Circuit.new(), carry = off, sums = List<Wire>()
  for plane in 0..32 {
    (a, b) = (circuit.input(2 * plane), circuit.input(2 * plane + 1))
    (sum, next) = circuit.add_bits(a, b, carry)
    sums.push(sum)
    carry = next
  }

  program = compile(circuit, sums)
  expect program.slot_count == 3 and program.steps.size == 1 + 32 * 4
}
