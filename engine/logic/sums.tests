import ../../ranges { Range }
import ./trials { expect_bits }

test "a sum of several numbers" {
  expect_bits(
    (edit circuit, a, b) => {
      var sum = Sum.new(7)
      for number in [a, b, Number.only(-5), b, a, a] { sum.add(edit circuit, number) }
      sum.resolved(edit circuit)
    },
    (x, y) => 3 * x + 2 * y - 5,
  )
}

test "a sum of multiples" {
  weight = each(0, 1, -1, 6, -7, 1000, Int.max_value(), Int.min_value())
  expect_bits(
    (edit circuit, a, _) => {
      var sum = Sum.new(8)
      distance = numbers.distance_above(edit circuit, a, a.range.low, a.bits.size)
      sum.add_multiple(edit circuit, distance, weight)
      sum.add_constant(weight * a.range.low)
      sum.resolved(edit circuit)
    },
    (x, _) => weight * x,
  )
}

// Resolving the carries after each addend would take an adder for each plane of the growing sum.
test "a sum takes one adder for each plane of its addends, and one ripple at the end" {
  (count, planes) = (each(3, 32, 1000), each(1, 5, 11, 32))
  range = Range.unsigned(planes)
  width = numbers.bit_width(count * range.high)
  var circuit = Circuit.new(), sum = Sum.new(width)
  for addend in 0..count {
    bits = List.filled_by(planes, place => circuit.input(addend * planes + place))
    sum.add(edit circuit, Number { range, bits })
  }

  _ = sum.resolved(edit circuit)
  expect circuit.gates.count(gate => gate.kind is not :zero | :input(_)) <= count * planes + width
}
