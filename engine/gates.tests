// Calls check with a circuit of three inputs, and with every four wires that can be picked from
// the inputs, the constants and their opposites.
fn each_four_wires<E>(check: fn(edit Circuit, [Wire; 4]) fails E) fails E {
  var start = Circuit.new()
  wires = [off, start.input(0), start.input(1), start.input(2)]
  for picks in 0..1 << 12 {
    var circuit = copy start
    picked = [0, 3, 6, 9].map(shift => {
      wires[(picks >> shift) & 3].inverted_if(((picks >> shift) & 4) != 0)
    })

    check(edit circuit, [picked[0], picked[1], picked[2], picked[3]])
  }
}

test "every gate gives its answer, however it's simplified" {
  each_four_wires((edit circuit, operands) => {
    [w, x, y, z] = operands
    logic = [
      circuit.both(w, x),
      circuit.either(w, x),
      circuit.differ(w, x),
      circuit.choose(w, x, y),
    ]
    (sum, carry) = circuit.add_bits(w, x, y)
    (product_sum, product_carry) = circuit.add_product(w, x, y, z)
    for inputs in 0..8 {
      wires = operands.list() + logic.list() + [sum, carry, product_sum, product_carry]
      bits = circuit.evaluate(wires, input => ((inputs >> input) & 1) != 0)
      (a, b, c, d) = (bits[0], bits[1], bits[2], bits[3])
      expect bits[4..8] == [a and b, a or b, a != b, if a { b } else { c }]
      expect Int(bits[8]) + 2 * Int(bits[9]) == Int(a) + Int(b) + Int(c)
      expect Int(bits[10]) + 2 * Int(bits[11]) == Int(a) + Int(b) + Int(c) * Int(d)
    }
  })
}

test "a gate that nothing needs has no readers" {
  var circuit = Circuit.new()
  (a, b) = (circuit.input(0), circuit.input(1))
  unused = circuit.both(a, b)
  counts = circuit.reader_counts([circuit.differ(a, b)])
  expect not is_read(counts, unused.gate()) and counts[a.signal()] == 1
}
