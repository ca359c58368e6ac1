// Simulates ten million particles that bounce around a box, and prints what it measured. Time it as
// a whole, or read the time that it logs for the simulation alone. An argument sets another count.

import bitplanes { Integer, Planes }

const step_count = 200
const steps_per_report = 10
const low_wall = 0
const high_wall = 2047

type Axis { position: Planes, velocity: Planes }

type Gas { axes: List<Axis>, mass: Planes }

// The arrays that are only used at each report.
type Extras { addends: List<Planes>, left: Planes, right: Planes }

// Packs numbers from low..=high, which a hash of the seed and the position chooses.
inline fn random_planes<T: Integer>(size: Size, seed: Int, low: Int, high: Int) -> Planes {
  var values = List.filled(size, T.narrow(0) else panic("it's only given types with a zero"))
  values.parallel_chunks(1 << 16, (start, edit chunk) => {
    for at, edit value in chunk {
      pick = (hash(u64(seed * size + start + at)) >> 32) * u64(high - low + 1)
      value = T.narrow(low + Int(pick >> 32)) else panic("the range fits the type")
    }
  })

  Planes.pack(values)
}

fn hash(number: u64) -> u64 {
  mixed = number *% 0x9e37_79b9_7f4a_7c15
  (mixed ^ (mixed >> 32)) *% 0xbf58_476d_1ce4_e5b9
}

// Moves each particle, unless it would hit a wall. Then it stays, and turns around. Returns how
// many did.
fn Axis.advance(edit self) -> Int {
  size = @position.size()
  moved = @position.plus(@velocity)
  below = moved.less_than(Planes.filled(size, low_wall))
  above = moved.greater_than(Planes.filled(size, high_wall))
  hit = below.union(above)
  @velocity = hit.select(Planes.filled(size, 0).minus(@velocity), @velocity)
  @position = hit.select(@position, moved).tightened()
  hit.count()
}

fn Gas.step(edit self) -> Text {
  var bounces = 0
  for edit axis in @axes { bounces += axis.advance() }

  squares = Planes.sum(@axes.map(axis => axis.velocity.squared()))
  speed = squares.square_root().complete()
  time = @axes[0].position.divided_by(speed)
  energy = squares.times(@mass)
  totals = [speed.total(), time.or_else(0).total(), energy.total()]
  "{bounces} bounces, {time.undefined.count()} at rest, totals {totals}"
}

fn Gas.report(self, step: Int) -> Text {
  var samples = List<Int>()
  for axis in @axes {
    samples.push(axis.position.to_list<u16>()[step % @mass.size()])
    samples.push(axis.velocity.to_list<i8>()[step % @mass.size()])
  }

  "samples {samples}"
}

fn Extras.report(self) -> Text {
  totals = [
    Planes.sum(@addends).total(),
    @left.times(@right).total(),
    @left.divided_by(@right).or_else(0).total(),
    @left.remainder(@right).or_else(0).total(),
  ]

  "totals {totals}"
}

fn Gas.new(size: Size) -> Gas {
  Gas {
    axes: List.filled_by(3, axis => Axis {
      position: random_planes<u16>(size, axis, low_wall, high_wall),
      velocity: random_planes<i8>(size, 3 + axis, -15, 15),
    }),
    mass: random_planes<u8>(size, 6, 0, 31),
  }
}

fn Extras.new(size: Size) -> Extras {
  Extras {
    addends: List.filled_by(32, n => random_planes<u8>(size, 9 + n, 0, 31)),
    left: random_planes<u32>(size, 7, 0, u32.max_value()),
    right: random_planes<u32>(size, 8, 0, u32.max_value()),
  }
}

data InvalidCount {}

fn main() {
  size = match Env.args() {
    [] => 10_000_000
    [text] if text.to_int() is some(count) and count > 0 => count
    else => fail InvalidCount {}
  }

  start = Clock.monotonic()
  var gas = Gas.new(size)
  extras = Extras.new(size)
  packed = Clock.monotonic()
  for step in 1..=step_count {
    Console.print("step {step}: {gas.step()}")
    if step % steps_per_report == 0 {
      Console.print(gas.report(step))
      Console.print(extras.report())
    }
  }

  Log.line("made and packed in {packed - start}, and simulated in {Clock.monotonic() - packed}")
}
