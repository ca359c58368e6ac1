// Feeds results into further operations, where the tracked ranges are wider than the values, and
// compares every step with plain lists.

import bitplanes { Planes }

import ./helpers/samples { Sample, expect_values, packed, pairwise, plain_quotient }

type Operation =
  | plus
  | minus
  | times
  | quotient
  | remainder
  | sixth
  | root
  | sum
  | lesser
  | tighten
  | square
  | negate
  | store

// The operands are two of the arrays so far, counted back from the newest.
type Step { operation: Operation, left: u8, right: u8 }

const fallback = 3

fn Operation.on_planes(self, a: Planes, b: Planes) -> Planes {
  match self {
    :plus => a.plus(b)
    :minus => a.minus(b)
    :times => a.times(b)
    :quotient => a.divided_by(b).or_else(fallback)
    :remainder => a.remainder(b).or_else(0)
    :sixth => a.divided_to_nearest(6)
    :root => a.square_root().or_else(0)
    :sum => Planes.sum([a, b, a])
    :lesser => a.less_than(b).select(a, b)
    :tighten => a.tightened()
    :square => a.squared()
    :negate => Planes.filled(a.size(), 0).minus(a)
    :store => a.stored()
  }
}

fn Operation.on_numbers(self, x: i128, y: i128) -> i128 {
  match self {
    :plus => x + y
    :minus => x - y
    :times => x * y
    :quotient => if y == 0 { fallback } else { x / y }
    :remainder => if y == 0 { 0 } else { x % y }
    :sixth => plain_quotient(x, 6)
    :root => if x < 0 { 0 } else { u64(x).isqrt() }
    :sum => x + y + x
    :lesser => min(x, y)
    :tighten | :store => x
    :square => x * x
    :negate => -x
  }
}

test "a chain of operations stays exact" (first: Sample, steps: List<Step>) {
  starts = [first, Sample { place: :around_zero, bits: 5 }, Sample { place: :near(3), bits: 11 }]
  var lists = starts.map(sample => sample.values(70))
  var arrays = lists.map(values => packed(values))
  for step in steps {
    left = arrays.size - 1 - step.left % arrays.size
    right = arrays.size - 1 - step.right % arrays.size
    answer = step.operation.on_planes(arrays[left], arrays[right]) catch :too_wide {
      ranges = [arrays[left].range, arrays[right].range]
      expect ranges.any(range => range.low < -(1 << 31) or range.high > 1 << 31)
      continue
    }

    expected = pairwise(lists[left], lists[right], (x, y) => step.operation.on_numbers(x, y))
    expect_values(answer, expected)
    expect answer.total() == expected.sum()
    arrays.push(answer)
    lists.push(expected)
  }
}
