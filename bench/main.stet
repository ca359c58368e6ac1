// Times each operation on ten million values, beside an ordinary vectorized loop over the narrowest
// type that holds them. The loop has one core, so set STET_CORES=1 to compare like with like.

import random
import extra/timing

import bitplanes { Integer, Planes }

const size = 10_000_000

data Operands<T: Integer> { xs: List<T>, ys: List<T>, a: Planes, b: Planes }

fn random_values<T: Integer>(edit rng: random.Rng, width: Int) -> List<T> {
  List.filled_by(size, _ => T.narrow(rng.below(1 << width)) else panic("the width fits the type"))
}

fn operands<T: Integer>(width: Int) -> timing.Inputs<Operands<T>> {
  var rng = random.new(width)
  xs = random_values<T>(edit rng, width)
  ys = random_values<T>(edit rng, width)
  timing.inputs([Operands { a: Planes.pack(xs), b: Planes.pack(ys), xs, ys }])
}

simd fn Operands.plain<T: Integer, R: Plain>(self, f: fn(T, T) -> R) -> List<R> {
  xs = @xs[..]
  ys = @ys[..xs.size]
  var out = List<R>()
  out.reserve(xs.size)
  for at in 0..xs.size { out.push(f(xs[at], ys[at])) }
  out
}

fn time_planes<T: Integer>(
  edit bench: timing.Bench,
  name: Str,
  inputs: timing.Inputs<Operands<T>>,
) {
  bench.time("{name} pack", inputs, input => Planes.pack(input.xs).get(9))
  bench.time("{name} unpack", inputs, input => input.a.to_list<T>())
  bench.time("{name} plus", inputs, input => input.a.plus(input.b).get(9))
  bench.time("{name} times", inputs, input => input.a.times(input.b).stored().get(9))
  bench.time("{name} divide", inputs, input => input.a.divided_by(input.b).get(9))
  bench.time("{name} root", inputs, input => input.a.square_root().get(9))
  bench.time("{name} less", inputs, input => input.a.less_than(input.b).get(9))
  bench.time("{name} total", inputs, input => input.a.total())
}

fn chained_sum(addends: [Planes]) -> Planes {
  var sum = Planes.filled(size, 0)
  for addend in addends { sum = sum.plus(addend) }
  sum
}

fn main() {
  five = operands<u8>(5)
  eleven = operands<u16>(11)
  full = operands<u32>(32)
  var rng = random.new(0)
  addends = timing.inputs([List.filled_by(32, _ => Planes.pack(random_values<u8>(edit rng, 5)))])

  report = timing.run(timing.Options { time_per_case: 400ms, rounds: 9 }, (edit bench) => {
    time_planes(edit bench, "5-bit", five)
    bench.time("u8 loop plus", five, input => input.plain((x, y) => x +% y))
    bench.time("u8 loop times", five, input => input.plain((x, y) => u16(x) * y))
    bench.time("u8 loop divide", five, input => input.plain((x, y) => x / max(y, 1)))
    bench.time("u8 loop root", five, input => input.plain((x, _) => x.isqrt()))
    bench.time("u8 loop less", five, input => input.plain((x, y) => x < y))

    time_planes(edit bench, "11-bit", eleven)
    bench.time("u16 loop plus", eleven, input => input.plain((x, y) => x +% y))
    bench.time("u16 loop times", eleven, input => input.plain((x, y) => u32(x) * y))
    bench.time("u16 loop divide", eleven, input => input.plain((x, y) => x / max(y, 1)))
    bench.time("u16 loop root", eleven, input => input.plain((x, _) => x.isqrt()))
    bench.time("u16 loop less", eleven, input => input.plain((x, y) => x < y))

    time_planes(edit bench, "32-bit", full)
    bench.time("u32 loop plus", full, input => input.plain((x, y) => u64(x) + y))
    bench.time("u32 loop times", full, input => input.plain((x, y) => u64(x) * y))
    bench.time("u32 loop divide", full, input => input.plain((x, y) => x / max(y, 1)))
    bench.time("u32 loop root", full, input => input.plain((x, _) => x.isqrt()))
    bench.time("u32 loop less", full, input => input.plain((x, y) => x < y))

    bench.time("32 addends by sum", addends, input => Planes.sum(input).get(9))
    bench.time("32 addends by plus", addends, input => chained_sum(input).get(9))
  })

  Console.print(report.text())
}
