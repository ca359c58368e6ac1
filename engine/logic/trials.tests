// Tries a circuit on every pair of values in every pair of small ranges.

import ../../ranges { Range }
import ../gates { Circuit, Wire }
import ./numbers { Number }

// The bits that `build` returns have to be the lowest of what `expected` does, where it returns
// any.
pub fn expect_bits(
  build: fn(edit Circuit, Number, Number) -> List<Wire>,
  expected: fn(i128, i128) -> i128?,
) {
  ends = [-9, -8, -3, -1, 0, 1, 4, 7, 8]
  spans = ends.flat_map(low => ends.filter(high => high >= low).map(high => Range(low, high)))
  for a_range in spans {
    for b_range in spans {
      var circuit = Circuit.new()
      a_bits = List.filled_by(a_range.plane_count(), place => circuit.input(2 * place))
      b_bits = List.filled_by(b_range.plane_count(), place => circuit.input(2 * place + 1))
      a = Number { range: a_range, bits: a_bits }
      wires = build(edit circuit, a, Number { range: b_range, bits: b_bits })
      for x in Int(a_range.low)..=Int(a_range.high) {
        for y in Int(b_range.low)..=Int(b_range.high) {
          answer = expected(x, y) else continue
          bits = circuit.evaluate(wires, input => (([x, y][input % 2] >> (input / 2)) & 1) != 0)
          expect bits == List.filled_by(wires.size, place => ((answer >> place) & 1) != 0)
        }
      }
    }
  }
}
