// Checks every operation on millions of values in a built program, where the batches really do run
// on several cores at once.

import random

import bitplanes { Planes }

import ./helpers/scripts { Mismatch, check_callers_at_once }

const size = 2_200_003

fn check(operation: Str, array: Planes, value_at: fn(Int) -> Int) {
  expected = List.filled_by(size, value_at)
  if array.to_list<Int>() != expected or array.total() != expected.sum() {
    fail Mismatch { operation }
  }

  for at in 0..size by 10_007 {
    if array.get(at) != expected[at] { fail Mismatch { operation } }
  }
}

fn main() {
  var rng = random.new(1)
  xs = List.filled_by(size, _ => i16(rng.below(2048) - 1024))
  ys = List.filled_by(size, _ => u8(rng.below(32)))
  a = Planes.pack(xs)
  b = Planes.pack(ys)

  check("plus", a.plus(b), at => xs[at] + ys[at])
  check("minus", a.minus(b), at => xs[at] - ys[at])
  check("times", a.times(b), at => xs[at] * ys[at])
  check("quotient", a.divided_by(b).or_else(5000), at => Int(xs[at]).checked_div(ys[at]) else 5000)
  check("remainder", a.remainder(b).or_else(99), at => if ys[at] == 0 {
    99
  } else {
    xs[at] % ys[at]
  })

  for divisor in [8, 6, -7] {
    check("nearest quotient", a.divided_to_nearest(divisor), at => {
      Int(xs[at]).mul_div(divisor.sign(), divisor.abs(), :half_even) else panic("it fits an Int")
    })
  }

  check("root", a.square_root().or_else(-1), at => if xs[at] < 0 { -1 } else { xs[at].isqrt() })
  check("sum", Planes.sum([a, b, b, a, b]), at => 2 * xs[at] + 3 * ys[at])
  check("select", a.less_than(b).select(a, b), at => min(Int(xs[at]), Int(ys[at])))
  check("tightened", a.plus(b).minus(a).tightened(), at => ys[at])

  product = a.times(b)
  check_callers_at_once(product, 64, n => product.times(Planes.filled(size, n)).tightened())
}
