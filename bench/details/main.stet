// Times the calls in bench/README.md that bench/main.stet doesn't cover.

import random
import extra/timing

import bitplanes { Axis, Grid, Offset, Planes, Term }

const size = 10_000_000

type Cell = u8 where it <= 31

fn random_array(seed: Int, width: Int, count: Size = size) -> Planes {
  var rng = random.new(seed)
  Planes.pack(List.filled_by(count, _ => u32(rng.below(1 << width))))
}

// How the arrays of a group were made.
type Kinship = different | equal | copies

fn Kinship.arrays(self, count: Size, width: Int) -> List<Planes> {
  match self {
    :different => List.filled_by(count, seed => random_array(seed, width))
    :equal => List.filled_by(count, _ => random_array(0, width))
    :copies => List.filled(count, random_array(0, width))
  }
}

fn time_grids(edit bench: timing.Bench, cells: timing.Inputs<Planes>) {
  plate = Grid { x: Axis(4000, :nearest), y: Axis(2500, :nearest) }
  bench.time("neighbors", cells, input => input.neighbors(plate, Offset(1, 1)).get(9))
  bench.time("far neighbors", cells, input => input.neighbors(plate, Offset(2000, 1250)).get(9))

  cube = Grid { x: Axis(200, :wrap), y: Axis(200, :nearest), z: Axis(250, :wall) }
  terms = List.filled_by(125, n => Term(Offset(n % 5 - 2, n / 5 % 5 - 2, n / 25 - 2), 1 + n % 4))
  bench.time("125 terms", cells, input => input.stencil(cube, terms).get(9))
}

fn main() {
  five = timing.inputs([random_array(0, 5)])
  fourteen = timing.inputs([random_array(0, 14)])
  short = timing.inputs([(random_array(0, 5, 64), random_array(1, 5, 64))])
  short_wide = timing.inputs([(random_array(0, 32, 64), random_array(1, 32, 64))])
  product = random_array(0, 32).times(random_array(1, 32))
  (deferred, stored) = (timing.inputs([product]), timing.inputs([product.stored()]))
  twenties = Kinship.all.map(kinship => timing.inputs([kinship.arrays(20, 11)]))
  pairs = Kinship.all.map(kinship => timing.inputs([kinship.arrays(2, 32)]))

  report = timing.run(timing.Options { time_per_case: 400ms, rounds: 9 }, (edit bench) => {
    bench.time("to u8", five, input => input.to_list<u8>())
    bench.time("to a ranged type", five, input => input.to_list<Cell>())
    bench.time("total", five, input => input.total())
    bench.time("to nearest", fourteen, input => input.divided_to_nearest(8).get(9))
    time_grids(edit bench, five)
    bench.time("deferred get", deferred, input => input.get(9))
    bench.time("stored get", stored, input => input.get(9))
    bench.time("short plus", short, ((a, b)) => a.plus(b).size())
    bench.time("short 32-bit times", short_wide, ((a, b)) => a.times(b).stored().size())

    for at, kinship in Kinship.all {
      bench.time("20 addends, {kinship}", twenties[at], input => Planes.sum(input).total())
      bench.time("100 addends, {kinship}", pairs[at], input => {
        Planes.sum(List.filled_by(100, n => input[n % 2])).total()
      })

      bench.time("equal_to, {kinship}", pairs[at], input => input[0].equal_to(input[1]).count())
    }
  })

  Console.print(report.text())
}
