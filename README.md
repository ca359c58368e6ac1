# bitplanes

Exact arithmetic on millions of narrow integers, signed or unsigned, of any width from 1 to 32 bits.
An array is stored in *bit planes*, where one word holds the same bit of 64 values. So in a long
array a five-bit value takes about five bits (see Memory), and each logical operation works on 64
values at once. Every array tracks the range that its values can have, and gets just enough planes
for it.

Add it to a program with `stet add PATH/TO/THIS/FOLDER local/bitplanes`. **The first time takes over
a minute,** and took two on a four-core machine.

```stet
import local/bitplanes { Planes }

fn main() {
  a = Planes.pack([20, 7, 31, 9])
  b = Planes.pack([3, 0, 4, 12])

  product = a.times(b)
  Console.print("{product.to_list<u16>()}")  // [60, 0, 124, 108]
  Console.print("{product.range} in {product.plane_count()} planes")  // 0..=372 in 9 planes

  quotient = a.divided_by(b)
  Console.print("{quotient.undefined.positions()}")  // [1]
  Console.print("{quotient.or_else(-1).to_list<Int>()}")  // [6, -1, 7, 0]

  Console.print("{a.greater_than(Planes.filled(a.size(), 10)).count()}")  // 2
  Console.print("{Planes.sum([a, b, product]).total()}")  // 378
}
```

demo/main.stet simulates a million particles: `stet build demo/main.stet -o tmp/demo && tmp/demo`.

## Calls

| To | Call |
|-|-|
| Make an array | `Planes.pack(values)`, from any integer type up to 64 bits (see Types). `Planes.filled(size, value)` is a constant, and takes no planes |
| Read it | `to_list<T>()`, `get(position)`, `total()`, `size()`, `plane_count()` and the field `range` |
| Compute | `plus`, `minus`, `times`, `squared`, and `Planes.sum(arrays)`, which resolves carries only once |
| Divide by one number | `divided_to_nearest(divisor)` rounds to the nearest, with ties to even, and returns an ordinary array (see Rounding) |
| Compute what may not exist | `divided_by`, `remainder` and `square_root` return a `Partial`. They round toward zero |
| Use a `Partial` | Its `undefined` is a mask of the zero divisors, or of the negative numbers under a root. `or_else(value)` fills those in, `complete()` fails if there are any, and `get` returns none for them |
| Compare | `less_than`, `at_most`, `equal_to`, `at_least` and `greater_than` return a `Mask` |
| Use a `Mask` | `count`, `get`, `first`, `positions`, `words`, `inverted`, `intersection`, `union`, `to_planes` and `select(if_set, if_clear)` |
| Read other cells of a grid | `neighbors` on an array or a mask, and `stencil` on an array (see Grids) |
| Keep a result that you'll read many times | `stored()`, which changes only the speed (see below) |
| Change a range | `tightened()` measures the values again. `with_range(range)` takes a `Range(low, high)`, `Range.unsigned(width)` or `Range.signed(width)`, and fails if a value is outside it |

Nothing wraps. A result may grow past 32 bits, and an operation fails with `:too_wide` if its range
would fit neither an Int nor a u64. A range allows for the worst case, so in a loop, call
`tightened` or `with_range` on what you carry to the next step. Operands have to be the same size.

Planes hold each value's lowest bits, and the range supplies the rest, so 1023..=1026 takes two.
Arrays never change. Copying one copies no planes, and tightening a stored one only drops some.

## Types

`pack` and `to_list` take u8, u16, u32, u64, i8, i16, i32 and Int, and any ranged or distinct type
over one of those, such as Size. `to_list` fails only if one of the values doesn't fit, and its
`:out_of_range` has such a value. An array's range comes from its values, and not from their type.

```stet
import local/bitplanes { Planes }

type Cell = Int where 0 <= it <= 31

fn main() {
  cells: List<Cell> = [20, 7, 31]
  array = Planes.pack(cells)
  Console.print("{array.total()} in {array.range}")  // 58 in 7..=31
  Console.print("{array.to_list<Cell>()}")  // [20, 7, 31]

  _ = array.plus(array).to_list<Cell>() catch error {
    Console.print("{error}")  // 62 is out of range
  }
}
```

Unpacking into a ranged or distinct type checks each value. For ten million values on four cores,
that adds 2 to 5 ms. Packing one takes about as long as packing the type beneath it.

## Grids

Any array or mask can be read as a `Grid` of one, two or three axes, where cell (x, y, z) is
position x + width × (y + height × z). It's refused if a length is negative, or if the lengths'
product isn't the size.

```stet
import local/bitplanes { Axis, Grid, Offset, Planes, Term }

fn main() {
  heat = Planes.pack([1, 2, 3, 4, 5, 6])
  tube = Grid { x: Axis(3, :wrap), y: Axis(2, :wall) }

  moved = heat.neighbors(tube, Offset(1, 1), wall: 20)
  Console.print("{moved.to_list<Int>()}")  // [5, 6, 4, 20, 20, 20]

  is_hot = heat.greater_than(Planes.filled(6, 4))
  Console.print("{is_hot.neighbors(tube, Offset(0, 1), wall: false).positions()}")  // [1, 2]

  sides = [Offset(1, 0), Offset(-1, 0), Offset(0, 1), Offset(0, -1)]
  terms = sides.map(offset => Term(offset, 1)) + [Term(Offset(0, 0), -4)]
  flow = heat.stencil(Grid { x: Axis(3, :nearest), y: Axis(2, :nearest) }, terms)
  Console.print("{flow.to_list<Int>()} in {flow.range}")  // [4, 3, 2, -2, -3, -4] in -20..=20
}
```

`neighbors` gives each cell the value at its own coordinates plus an `Offset(x, y, z)`, whose parts
may be any Ints. Each axis has its own rule for a coordinate that's off the grid:

| Edge | The coordinate |
|-|-|
| `:wrap` | comes round from the other side, as often as needed |
| `:nearest` | stops at that edge's cell |
| `:wall` | gives the cell the `wall` value, whatever the other axes say. If you give none, it's 0 or clear |

The result keeps the array's range if no cell takes the wall value. The range is that value alone if
every cell does, and otherwise the smallest that covers both.

`stencil` gives each cell the exact sum of each term's weight times the neighbor at its offset. Its
range is the sum of each weight times that neighbor's range, and only that has to fit in 64 bits. It
fails with `:no_terms` if there are none. It adds a few terms at a time, so however many there are,
it works in about six times its result's planes.

## Rounding

`divided_by` rounds toward zero, so a simulation that divides at every step leaks.
`divided_to_nearest` takes one Int of either sign, and gives each position the integer that's
nearest to its exact quotient. A quotient that's exactly halfway goes to the even one. Here is one
step of heat flow on an insulated plate, where a stencil is divided by the sum of its weights:

```stet
import local/bitplanes { Axis, Grid, Offset, Planes, Term }

fn main() {
  heat = Planes.pack([10, 20, 30, 40, 50, 60])
  plate = Grid { x: Axis(3, :nearest), y: Axis(2, :nearest) }

  sides = [Offset(1, 0), Offset(-1, 0), Offset(0, 1), Offset(0, -1)]
  terms = [Term(Offset(0, 0), 4)] + sides.map(offset => Term(offset, 1))
  sums = heat.stencil(plate, terms)
  Console.print("{sums.to_list<Int>()}")  // [120, 190, 260, 300, 370, 440]

  next = sums.divided_to_nearest(8)
  Console.print("{next.to_list<Int>()} in {next.range}")  // [15, 24, 32, 38, 46, 55] in 10..=60
  Console.print("{heat.total()} before, {next.total()} after")  // 210 before, 210 after
}
```

The result's range is the smallest that the array's range allows, so this step can be repeated with
no call of `tightened`. Only a divisor of -1 can make the range too wide. A divisor of zero fails
with `:zero_divisor`, unless the array is empty, which gives an empty array with the range 0..=0.

Each cell is rounded by itself, so **the total isn't kept**, and how much it changes depends on the
values. In 100 of these steps, 4,000 by 2,500 random 11-bit cells lost about 0.001% of their heat,
against 4.3% with `divided_by`. But one cell of 2047 on a plate of zeros lost 38%, since heat that's
spread thinly rounds to nothing. Where the total matters, use the step below.

## Heat that keeps its total

This is the same flow, but it rounds the heat that crosses each side, and not what each cell ends up
with. One cell then gains just what the other loses, so the total stays exactly as it was.

```stet
import local/bitplanes { Axis, Grid, Offset, Planes }

// What each cell gains from its neighbor on one side. The neighbor gains just the opposite.
fn gain(heat: Planes, plate: Grid, side: Offset) -> Planes {
  heat.neighbors(plate, side).minus(heat).divided_to_nearest(8)
}

fn next_heat(heat: Planes, width: Int, height: Int) -> Planes {
  plate = Grid { x: Axis(width, :nearest), y: Axis(height, :nearest) }
  (left, right) = (gain(heat, plate, Offset(-1, 0)), gain(heat, plate, Offset(1, 0)))
  (above, below) = (gain(heat, plate, Offset(0, -1)), gain(heat, plate, Offset(0, 1)))
  next = Planes.sum([heat, left, right, above, below])
  next.with_range(heat.range)
}

fn main() {
  var cells = List.filled(101 * 101, 0)
  cells[50 + 101 * 50] = 2047

  var heat = Planes.pack(cells)
  for _ in 0..100 { heat = next_heat(heat, 101, 101) }

  Console.print("{heat.total()} in all")  // 2047 in all
  Console.print("{heat.range} in {heat.plane_count()} planes")  // 0..=2047 in 11 planes
  Console.print("{heat.tightened().range.high} in the hottest cell")  // 31 in the hottest cell
}
```

- **The planes don't grow.** No cell leaves the starting range, so `with_range` never fails here.
  That range may be anywhere from -2^62 to 2^62 - 1. Past that, a step may fail with `:too_wide`.
- **It takes nearly twice as long** as the step under Rounding. For 100 steps on ten million 11-bit
  cells, that was 1.1 s against 0.6 s on four cores, and 4.2 s against 2.6 s on one.
  bench/heat/main.stet times it.
- **Heat stops spreading when no two side neighbors differ by more than 4,** since an eighth of that
  rounds to zero. So a plate needn't end up level: the one above stops after 52 steps, as a mound
  that's 31 high. To spread it further, count heat in smaller units. If you first multiply by 256,
  which takes eight more planes, it only stops at differences of 1/64 of the old unit.

## Memory

A plane is kept in blocks of 4,096 positions, so **an array of 64 values takes as much memory as one
of 4,096.** Each block takes 512 bytes, each plane about 190 more, and the array itself about 250:

```stet
import local/bitplanes { Axis, Grid, Offset, Planes }

fn bytes_for(size: Int, plane_count: Int) -> Int {
  block_count = size.ceil_div(4096)
  250 + plane_count * (190 + 512 * block_count)
}

fn main() {
  Console.print("{100_000 * bytes_for(64, 5) / 1_000_000} MB")  // 376 MB
  Console.print("{100_000 * bytes_for(4097, 5) / 1_000_000} MB")  // 632 MB

  // Here the 100,000 short lists are the rows of one array.
  rows = List.filled_by(100_000, row => List.filled_by(64, at => u8((row + at) % 32)))
  all = Planes.pack(rows.flat_map(row => row))
  Console.print("{bytes_for(all.size(), all.plane_count()) / 1_000_000} MB")  // 4 MB
  Console.print("{all.get(64 * 7 + 2) else 0} in row 7, at 2")  // 9 in row 7, at 2

  table = Grid { x: Axis(64, :wall), y: Axis(100_000, :wall) }
  moved = all.neighbors(table, Offset(1))
  Console.print("{moved.get(63) else -1} past the end of row 0")  // 0 past the end of row 0
}
```

**If you have many short arrays, put them end to end in one,** as above. Each call then works on all
of them at once, which is also much faster. If they're all one length, they're the rows of a grid,
where an offset along x never reaches another row. They share one range, and `total` covers them
all. If they can't be worked on together, keep them as ordinary lists.

The rule is for an array that's packed or stored, in a native 64-bit program. The allocator may add
up to a fifth, which it does most between 30,000 and a million values. A copy shares all of its
original's memory, and `Planes.filled` has no planes. A deferred result (see Speed) keeps its
operands' planes in place of its own, and a circuit: 60 KB for a product of 32-bit numbers.

## Speed

Each operation builds a circuit of gates, which is compiled and run on 4,096 positions at a time,
with AVX2 or AVX-512 where there is one, and on every core.

Memory is slower than gates, so a result is *deferred* if its operands have no more planes than it
would, as is usual for a negation, a square or a product. It then shares their planes, and is worked
out as part of whatever reads it, so its `total()` never writes it to memory. The work is done again
for each read, so call `stored()` on a result that you'll read more than twice, or by many calls of
`get`. That takes 8 µs a call on a deferred product of 32-bit numbers, and 0.2 µs on a stored array.

These are rough milliseconds for ten million values on a shared Xeon with AVX-512, as one core /
four cores / an ordinary loop over u8s, u16s or u32s on one core. Each includes storing the result.
bench/main.stet measures them, and is built like the demo.

| | 5 bits | 11 bits | 32 bits |
|-|-|-|-|
| `pack` | 1.1 / 0.3 | 2.5 / 0.7 | 14 / 2.5 |
| `to_list` | 1.4 / 0.4 | 3.3 / 0.9 | 13 / 4.8 |
| `plus` | 0.8 / 0.2 / 1.1 | 1.7 / 0.5 / 2.3 | 8.5 / 1.8 / 32 |
| `times` | 1.2 / 0.4 / 1.4 | 4.0 / 1.1 / 7.4 | 37 / 8.3 / 15 |
| `divided_by` | 1.0 / 0.3 / 1.7 | 3.1 / 0.9 / 2.4 | 19 / 4.9 / 26 |
| `square_root` | 0.3 / 0.1 / 25 | 0.9 / 0.3 / 21 | 4.9 / 1.4 / 28 |
| `less_than` | 0.5 / 0.1 / 1.1 | 1.1 / 0.3 / 1.8 | 3.3 / 0.9 / 4.6 |

A stored plane knows how many of its bits are set, so the `total` of a packed array usually takes
about a microsecond. bench/particles/main.stet bounces ten million particles around a box for 200
steps, which takes 2.2 s and 420 MB on four cores.

bench/life/main.stet plays 100 steps of the Game of Life on 4,000 by 2,500 cells in 0.2 s on four
cores, or 0.7 s on one. Unpacking, moving and repacking took 2 s on four. These times for grids are
from a machine that's about a third as fast as the table's. On its four cores, with ten million
5-bit cells in rows of any length, `neighbors` takes 0.4 to 1.3 ms, and a stencil of 5 by 5 by 5
takes 0.1 to 0.3 s. An offset's size only matters to a `:nearest` edge, where the time grows with
its count of bits: one that goes halfway across the grid takes 4 to 8 ms. On the same
machine, 100 steps of the heat flow under Rounding take 1.1 to 1.5 s on ten million 11-bit cells.
`divided_to_nearest` is about 1 ms of each step.

The gain is greatest for narrow values. On one core, an ordinary loop divides 11-bit values faster,
and multiplies 32-bit ones faster. Packing costs more than an addition, so keep values in planes
between steps. Building a circuit takes from 2 µs for 5-bit numbers to 100 µs for a product of
32-bit ones, which is most of the time for an array of under 100,000 values.

### Equal arrays

**Arrays that are equal, but were made separately, are slower than different ones.** A call reads a
plane only once, however many of its operands share it. A copy's planes are recognized at once. But
planes that only look alike are compared in full, on one core, in each call and for each operand.
That takes about 0.15 ms for a plane of ten million values. It happens if you pack the same list
twice, work out the same result twice, or pack a list again with a few nearby values swapped.

| Milliseconds for ten million values, on four cores | Different | Equal | Copies |
|-|-|-|-|
| The total of a sum of 20 arrays of 11 bits | 8 | 37 | 1.3 |
| The same for 100 addends that alternate between two of 32 bits | 19 | 250 | 16 |
| `equal_to` on those two | 1.1 | 5.7 | 0.003 |

To avoid it, make the array once and copy it, which takes no memory for planes either. If you have
two that may be equal and will use them often, compare them once, and keep one.

```stet
import local/bitplanes { Planes }

fn main() {
  start = Planes.pack([0, 2047, 5])
  fields = List.filled(20, start)
  Console.print("{Planes.sum(fields).total()}")  // 41040

  var other = Planes.pack([0, 2047, 5])
  if other.equal_to(start).count() == start.size() { other = start }
  Console.print("{start.plus(other).to_list<Int>()}")  // [0, 4094, 10]
}
```

## What's proved, and what's tested

These are proved for arrays of every size and range, whether they're stored or deferred. The claims
are on the public calls, and proved.stet has a few that cover several calls in a row.

- What you pack comes back from `to_list` and `get`, in order, for each of the eight integer types.
  `to_list` fails only if one of the values doesn't fit. That's also proved for two ranged types,
  one with gaps, and tested for others. A claim of yours that relies on it proves it for your type.
- Each position gets the result of ordinary arithmetic on its own values, from `plus`, `minus`,
  `times`, `squared`, `Planes.sum`, `divided_by`, `remainder`, `square_root`, the comparisons,
  `select`, and the calls that combine masks. An operation is refused only if its operands' sizes
  differ, a sum has no arrays, or its range fits neither an Int nor a u64, and its error says which.
- Each answer of `divided_to_nearest` is within one half of the exact quotient, and is even if it's
  exactly one half away. Its range is the smallest that the array's range allows. It's refused only
  if the divisor is zero and the array isn't empty, or if the divisor is -1 and the range is too
  wide, and the error says which.
- A `Partial` marks just the zero divisors, or the negative numbers under a root. There `get`
  returns none, `or_else` puts its fallback, and `complete` fails with the first such position.
- `total` and `count` include each position once, and nothing else. A mask's `get`, `first`,
  `positions` and `words` all give just the positions that are set.
- `neighbors` gives each cell of an array or a mask what its coordinates and the edges' rules lead
  to, and `stencil` gives the exact weighted sum of those. Both have just the ranges that are given
  under Grids. They're refused only if the grid doesn't fit, a stencil has no terms, or the final
  range fits neither an Int nor a u64, and the error says which.
- No value is ever outside its array's range. `stored`, `tightened` and `with_range` change no
  value, and `with_range` fails only if one is outside the new range. Its error has such a value.
- Every array has the fewest planes that can tell its range's values apart. No array keeps more
  planes in memory than that, and no mask more than two.
- `pack` and `tightened` give the smallest range that has the values. A sum, a difference, a
  product, a square, a quotient or a root gets the smallest that its operands' ranges allow.
- A remainder's range goes no further from zero than its dividend's, and stops short of the largest
  divisor. It's the smallest that its operands' ranges allow if there's only one possible divisor or
  quotient, or if the dividend's range includes zero. Otherwise it may be much wider than needed.
- The example `next_heat` keeps a plate's total and its range. It's never refused if the width and
  the height fit the array, and the range is within -2^62 to 2^62 - 1. It is in recipes/heat.stet.

The proofs follow the code that runs, through each layer of engine/:

| Layer | What's proved of it | Where its claims' terms are defined |
|-|-|-|
| gates.stet, logic/ | A circuit gives its answer, however its gates were simplified | states.stet, binary.stet |
| schedule.stet | The compiled steps give the circuit's answers | lanes.stet |
| machine.stet | Each of a tile's positions follows a plain model of one position | lanes.stet |
| bundles/, words.stet, the extremes, packing.stet, unpacking.stet | Sharing, storing, reading, counting, measuring and packing are right in every batch | positions.stet |
| slide_plans.stet, bundles/sliding.stet, row_slides.stet | Sliding whole words along each axis brings every cell its neighbor, and nothing else | neighbor_rule.stet |

Here is where the proofs stop:

- They cover the calls that return. That a call ends, and doesn't panic, is only tested, though the
  code in ranges.stet is proved not to panic.
- Some things are checked as the code runs: that a gate's inputs are ready before it reads them, and
  any index or sum that isn't proved safe. A slip there would panic, and couldn't give a wrong
  answer.
- The two sizes in a `:sizes_differ`, and the errors' words, are only tested.
- Nothing is proved about speed, or about memory beyond the count of planes. So these are only
  tested: which results are deferred, that their circuits stay small, that `stored` stores them,
  that a sum resolves its carries only once, that a stencil's memory doesn't grow by an array for
  each term, and that `bytes_for` is within a fifth of what packed arrays take.
- How `next_heat` spreads the heat, and when that stops, are only tested. Nothing is proved about
  the total after the step under Rounding, which can lose a large part of it.
- They assume the claims of Stet's own library, and that work on several cores has the result of a
  plain loop.

The tests compare each operation with ordinary arithmetic. Operations on two arrays get every pair
of small ranges, samples of every pair of widths, and generated ranges of up to 64 bits. Other tests
cover chains of operations, random circuits, sizes around each boundary of the layout, every size of
batch, the particle benchmark beside a plain simulation, and two million values on several cores,
with several callers at once. Neighbors and stencils are compared with an ordinary loop over
coordinates, on generated grids and on two million cells. Rounding is tried on both sides of a tie,
for divisors of every width. A script runs this page's examples, and checks that its `next_heat` is
the one that's proved.
