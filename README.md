# bitplanes

This Stet package does exact arithmetic on millions of narrow integers, signed or unsigned, of any
width from 1 to 32 bits. It's for simulations whose values would waste most of a machine word.

An array is stored in *bit planes*, where one word holds the same bit of 64 values. So in a long
array a five-bit value takes about five bits, and each logical operation works on 64 values at once.
Every array tracks the range that its values can have, and gets just enough planes for it.

The answers of the calls are proved, for arrays of every size and range. Their speed, most of their
use of memory, and that they return without a panic are only tested. The details come near the end
of this page.

## A first simulation

Add the package to a program with `stet add PATH/TO/THIS/FOLDER local/bitplanes`. **The first time
can take a minute or two.** The program below lets heat spread on an insulated plate. Save it as
src/main.stet, and run it with `stet run src/main.stet`. The comment after each `print` shows what
it prints.

```stet
import local/bitplanes { Axis, Grid, Offset, Planes }

// What each cell gains from its neighbor on one side. The neighbor gains just the opposite.
fn gain(heat: Planes, plate: Grid, side: Offset) -> Planes {
  heat.neighbors(plate, side).minus(heat).divided_to_nearest(8)
}

fn next_heat(heat: Planes, width: Int, height: Int) -> Planes {
  plate = Grid { x: Axis(width, :nearest), y: Axis(height, :nearest) }
  (left, right) = (gain(heat, plate, Offset(-1, 0)), gain(heat, plate, Offset(1, 0)))
  (above, below) = (gain(heat, plate, Offset(0, -1)), gain(heat, plate, Offset(0, 1)))
  next = Planes.sum([heat, left, right, above, below])
  next.with_range(heat.range)
}

fn main() {
  // Pack a cold plate of 101 by 101 cells, with one hot cell in the middle.
  var cells = List.filled(101 * 101, 0)
  cells[50 + 101 * 50] = 2047
  var heat = Planes.pack(cells)

  // The values stay in planes from one step to the next.
  for _ in 0..100 { heat = next_heat(heat, 101, 101) }

  // Read the results.
  Console.print("{heat.total()} in all")  // 2047 in all
  Console.print("{heat.range} in {heat.plane_count()} planes")  // 0..=2047 in 11 planes
  Console.print("{heat.tightened().range.high} in the hottest cell")  // 31 in the hottest cell

  after = heat.to_list<Int>()
  Console.print("{after[50 + 101 * 50]} in the middle")  // 31 in the middle
}
```

You can copy `next_heat` as it is. It rounds the heat that crosses each side, so one cell gains just
what the other loses, and the total stays exactly as it was.

- **The planes don't grow.** No cell leaves the starting range, so `with_range` never fails here.
  That range may be anywhere from -2^62 to 2^62 - 1. Past that, a step may fail with `:too_wide`.
- **Heat stops spreading when no two side neighbors differ by more than 4,** since an eighth of that
  rounds to zero. So a plate needn't end up level: this one stops after 52 steps, as a mound that's
  31 high. To spread it further, count heat in smaller units. If you first multiply by 256, which
  takes eight more planes, it only stops at differences of 1/64 of the old unit.

For a larger example, demo/main.stet simulates a million particles. Run it from this folder with
`stet build demo/main.stet -o tmp/demo && tmp/demo`.

## Calls

| To | Call |
|-|-|
| Make an array | `Planes.pack(values)` packs a list. `Planes.filled(size, value)` is a constant, and takes no planes. |
| Read it | Use `to_list<T>()`, `get(position)`, `total()`, `size()`, `plane_count()` and the field `range`. |
| Compute | Use `plus`, `minus`, `times` and `squared`. `Planes.sum(arrays)` resolves its carries only once. |
| Divide by one number | `divided_to_nearest(divisor)` returns an ordinary array (see Rounding). |
| Compute what may not exist | `divided_by`, `remainder` and `square_root` return a `Partial`. They round toward zero. |
| Use a `Partial` | Its `undefined` is a mask of the zero divisors, or of the negative numbers under a root. `or_else(value)` fills those in, `complete()` fails if there are any, and `get` returns none for them. |
| Compare | `less_than`, `at_most`, `equal_to`, `at_least` and `greater_than` return a `Mask`. |
| Use a `Mask` | It has `size`, `count`, `get`, `first`, `positions`, `words`, `inverted`, `intersection`, `union`, `to_planes` and `select(if_set, if_clear)`. |
| Read other cells | An array or a mask has `neighbors`, and an array has `stencil` (see Grids). |
| Change a range | `tightened()` measures the values again, and `with_range(range)` gives them a range that you choose. |
| Keep a result | `stored()` changes only the speed (see Keeping it fast). |

```stet
import local/bitplanes { Planes }

fn main() {
  a = Planes.pack([20, 7, 31, 9])
  b = Planes.pack([3, 0, 4, 12])

  product = a.times(b)
  Console.print("{product.to_list<u16>()}")  // [60, 0, 124, 108]
  Console.print("{product.range} in {product.plane_count()} planes")  // 0..=372 in 9 planes

  quotient = a.divided_by(b)
  Console.print("{quotient.undefined.positions()}")  // [1]
  Console.print("{quotient.or_else(-1).to_list<Int>()}")  // [6, -1, 7, 0]

  Console.print("{a.greater_than(Planes.filled(a.size(), 10)).count()}")  // 2
  Console.print("{Planes.sum([a, b, product]).total()}")  // 378
}
```

Arrays never change. Copying one copies no planes, and tightening a stored one only drops some.

### Ranges

Nothing wraps. A result may grow past 32 bits, for as long as its range fits an Int or a u64. **A
range allows for the worst case,** so in a loop, call `tightened` or `with_range` on what you carry
to the next step. Planes hold each value's lowest bits, and the range supplies the rest, so
1023..=1026 takes two.

Make a range with `Range(low, high)` or `Range.only(value)`, or with `Range.unsigned(width)` or
`Range.signed(width)` for a width from 1 to 32. Read it with `low`, `high`, `has(value)` and
`plane_count()`. To find a result's range without any array, call the range's own `plus`, `minus`,
`times`, `squared`, `divided_by`, `divided_to_nearest`, `remainder` or `square_root`. `union` gives
the smallest range that covers two.

### Errors

A call that's refused fails with an `Error`, which prints as a message.

| Error | Cause |
|-|-|
| `:too_wide` | A range would fit neither an Int nor a u64. |
| `:empty_range` | A range's low end is above its high end. |
| `:out_of_range(value)` | This value doesn't fit the type of `to_list`, or the range of `with_range`. |
| `:sizes_differ(a, b)` | Two operands have these different numbers of positions. |
| `:no_addends` | `Planes.sum` was given no arrays. |
| `:undefined_at(position)` | `complete` found this position, which is the first that has no value. |
| `:zero_divisor` | `divided_to_nearest` was given zero, for an array that isn't empty. |
| `:negative_length(length)` | One of a grid's axes has this negative length. |
| `:grid_differs(size)` | A grid's lengths don't multiply to this, the size of the array or the mask. |
| `:no_terms` | `stencil` was given no terms. |

### Types

`pack` and `to_list` take u8, u16, u32, u64, i8, i16, i32 and Int, and any ranged or distinct type
over one of those, such as Size. An array's range comes from its values, and not from their type.
`to_list` fails only if one of the values doesn't fit, even if the tracked range is wider.

```stet
import local/bitplanes { Planes }

type Cell = Int where 0 <= it <= 31

fn main() {
  cells: List<Cell> = [20, 7, 31]
  array = Planes.pack(cells)
  Console.print("{array.total()} in {array.range}")  // 58 in 7..=31
  Console.print("{array.to_list<Cell>()}")  // [20, 7, 31]

  _ = array.plus(array).to_list<Cell>() catch error {
    Console.print("{error}")  // 62 is out of range
  }
}
```

## Grids

Any array or mask can be read as a `Grid` of one, two or three axes, where cell (x, y, z) is
position x + width × (y + height × z).

```stet
import local/bitplanes { Axis, Grid, Offset, Planes, Term }

fn main() {
  heat = Planes.pack([1, 2, 3, 4, 5, 6])
  tube = Grid { x: Axis(3, :wrap), y: Axis(2, :wall) }

  moved = heat.neighbors(tube, Offset(1, 1), wall: 20)
  Console.print("{moved.to_list<Int>()}")  // [5, 6, 4, 20, 20, 20]

  is_hot = heat.greater_than(Planes.filled(6, 4))
  Console.print("{is_hot.neighbors(tube, Offset(0, 1), wall: false).positions()}")  // [1, 2]

  sides = [Offset(1, 0), Offset(-1, 0), Offset(0, 1), Offset(0, -1)]
  terms = sides.map(offset => Term(offset, 1)) + [Term(Offset(0, 0), -4)]
  flow = heat.stencil(Grid { x: Axis(3, :nearest), y: Axis(2, :nearest) }, terms)
  Console.print("{flow.to_list<Int>()} in {flow.range}")  // [4, 3, 2, -2, -3, -4] in -20..=20
}
```

`neighbors` gives each cell the value at its own coordinates plus an `Offset(x, y, z)`, whose parts
may be any Ints. Each axis has its own rule for a coordinate that's off the grid:

- With `:wrap`, it comes round from the other side, as often as needed.
- With `:nearest`, it stops at that edge's cell.
- With `:wall`, the cell gets the `wall` value, whatever the other axes say. If you give none, it's
  0 or clear.

The result keeps the array's range if no cell takes the wall value. The range is that value alone if
every cell does, and otherwise the smallest that covers both.

`stencil` gives each cell the exact sum of each term's weight times the neighbor at its offset. Its
range is the sum of each weight times that neighbor's range, and only that has to fit in 64 bits. It
adds a few terms at a time, so however many there are, it works in about six times its result's
planes.

## Rounding

`divided_by` rounds toward zero, so a simulation that divides at every step leaks.
`divided_to_nearest` takes one Int of either sign, and gives each position the integer that's
nearest to its exact quotient. A quotient that's exactly halfway goes to the even one. The result's
range is the smallest that the array's range allows, and only a divisor of -1 can make it too wide.
Dividing an empty array by zero gives an empty array with the range 0..=0.

**Rounding each cell by itself doesn't keep the total.** This step of heat flow divides a stencil by
the sum of its weights. It's nearly twice as fast as `next_heat`, and needs no call of `tightened`,
but it leaks.

```stet
import local/bitplanes { Axis, Grid, Offset, Planes, Term }

fn main() {
  heat = Planes.pack([10, 20, 30, 40, 50, 60])
  plate = Grid { x: Axis(3, :nearest), y: Axis(2, :nearest) }

  sides = [Offset(1, 0), Offset(-1, 0), Offset(0, 1), Offset(0, -1)]
  terms = [Term(Offset(0, 0), 4)] + sides.map(offset => Term(offset, 1))
  sums = heat.stencil(plate, terms)
  Console.print("{sums.to_list<Int>()}")  // [120, 190, 260, 300, 370, 440]

  next = sums.divided_to_nearest(8)
  Console.print("{next.to_list<Int>()} in {next.range}")  // [15, 24, 32, 38, 46, 55] in 10..=60
  Console.print("{heat.total()} before, {next.total()} after")  // 210 before, 210 after
}
```

How much it leaks depends on the values. In 100 steps, 4,000 by 2,500 random 11-bit cells lost about
0.001% of their heat, against 4.3% with `divided_by`. But one cell of 2047 on a plate of zeros lost
38%, since heat that's spread thinly rounds to nothing. Where the total matters, use `next_heat`.

## Memory

A plane is kept in blocks of 4,096 positions, so **an array of 64 values takes as much memory as one
of 4,096.** Each block takes 512 bytes, each plane about 190 more, and the array itself about 250:

```stet
import local/bitplanes { Axis, Grid, Offset, Planes }

fn bytes_for(size: Int, plane_count: Int) -> Int {
  block_count = size.ceil_div(4096)
  250 + plane_count * (190 + 512 * block_count)
}

fn main() {
  Console.print("{100_000 * bytes_for(64, 5) / 1_000_000} MB")  // 376 MB
  Console.print("{100_000 * bytes_for(4097, 5) / 1_000_000} MB")  // 632 MB

  // Here the 100,000 short lists are the rows of one array.
  rows = List.filled_by(100_000, row => List.filled_by(64, at => u8((row + at) % 32)))
  all = Planes.pack(rows.flat_map(row => row))
  Console.print("{bytes_for(all.size(), all.plane_count()) / 1_000_000} MB")  // 4 MB
  Console.print("{all.get(64 * 7 + 2) else 0} in row 7, at 2")  // 9 in row 7, at 2

  table = Grid { x: Axis(64, :wall), y: Axis(100_000, :wall) }
  moved = all.neighbors(table, Offset(1))
  Console.print("{moved.get(63) else -1} past the end of row 0")  // 0 past the end of row 0
}
```

**If you have many short arrays, put them end to end in one,** as above. Each call then works on all
of them at once, which is also much faster. If they're all one length, they're the rows of a grid,
where an offset along x never reaches another row. They share one range, and `total` covers them
all. If they can't be worked on together, keep them as ordinary lists.

The rule is for an array that's packed or stored, in a native 64-bit program. The allocator may add
up to a fifth, which it does most between 30,000 and a million values. A copy shares all of its
original's memory, and `Planes.filled` has no planes. A deferred result (see below) keeps its
operands' planes in place of its own, and a circuit: 60 KB for a product of 32-bit numbers.

## Keeping it fast

- **Keep values in planes between steps,** since packing costs more than an addition. Unpacking into
  a ranged or distinct type costs more again, since it checks each value.
- **Use long arrays of narrow values.** Each call builds a circuit of gates, which is much of its
  time on under 100,000 values. It runs that on every core, with AVX2 or AVX-512 where there is one.
  On one core an ordinary loop can be faster, as it is for dividing 11-bit values or multiplying
  32-bit ones.
- **Call `stored()` on a result that you'll read more than twice,** or by many calls of `get`. A
  result is *deferred* if its operands have no more planes than it would, as is usual for a
  negation, a square or a product. It then shares their planes, and is worked out again as part of
  whatever reads it.
- **A far offset is slower at a `:nearest` edge,** where the time grows with its count of bits.
- **Arrays that are equal, but were made separately, are slower than different ones.** A call reads
  a plane only once, and knows a copy's planes at once. But it compares planes that only look alike
  in full, on one core, for each operand. That happens if you pack the same list twice, work out the
  same result twice, or pack a list again with a few nearby values swapped. So make an array once
  and copy it. If two may be equal and you'll use them often, compare them once, and keep one.

```stet
import local/bitplanes { Planes }

fn main() {
  start = Planes.pack([0, 2047, 5])
  fields = List.filled(20, start)
  Console.print("{Planes.sum(fields).total()}")  // 41040

  var other = Planes.pack([0, 2047, 5])
  if other.equal_to(start).count() == start.size() { other = start }
  Console.print("{start.plus(other).to_list<Int>()}")  // [0, 4094, 10]
}
```

## What's proved

These are proved for arrays of every size and range, whether they're stored or deferred. The proofs
follow the code that runs, from each public call down to the words in memory.

- What you pack comes back from `to_list` and `get`, in order. That's proved for the eight plain
  types and for two ranged ones, one with gaps, and tested for others. A claim of yours that relies
  on it proves it for your type.
- Each position gets the result of ordinary arithmetic on its own values, from every call that
  computes, compares, selects or combines masks. `divided_to_nearest` rounds as Rounding says.
- A `Partial` marks just the zero divisors, or the negative numbers under a root. There `get`
  returns none, `or_else` puts its fallback, and `complete` fails with the first such position.
- `total` and `count` include each position once, and nothing else. A mask's `get`, `first`,
  `positions` and `words` all give just the positions that are set.
- `neighbors` and `stencil` give just the values and the ranges that Grids describes.
- A call on an array, a mask or a `Partial` is refused only for a cause under Errors, and its error
  says which.
- No value is ever outside its array's range, and `stored`, `tightened` and `with_range` change no
  value.
- Every array has the fewest planes that can tell its range's values apart. No array keeps more
  planes in memory than that, and no mask more than two.
- `pack` and `tightened` give the smallest range that has the values. A sum, a difference, a
  product, a square, a quotient or a root gets the smallest that its operands' ranges allow.
- A remainder's range goes no further from zero than its dividend's, and stops short of the largest
  divisor. It's the smallest that its operands' ranges allow if there's only one possible divisor or
  quotient, or if the dividend's range includes zero. Otherwise it may be much wider than needed.
- `next_heat` keeps a plate's total and its range. It's never refused if the width and the height
  fit the array, and the range is within -2^62 to 2^62 - 1. Its claims are in recipes/heat.stet.

The proofs assume the claims of Stet's own library, and that work on several cores has the result of
a plain loop. That a gate's inputs are ready, and any index or sum that isn't proved safe, are
checked as the code runs. A slip there would panic, and couldn't give a wrong answer.

## What's only tested

- The proofs cover the calls that return. That a call ends, and doesn't panic, is only tested,
  though the calls on a `Range` are proved not to panic.
- The two sizes in a `:sizes_differ`, and the errors' words, are only tested.
- Nothing is proved about speed, or about memory beyond the count of planes. Tests check which
  results are deferred, that their circuits stay small, that `stored` stores them, that a sum
  resolves its carries only once, that a stencil's memory doesn't grow by an array for each term,
  and that `bytes_for` is within a fifth of what packed arrays take.
- How `next_heat` spreads the heat, and when that stops, are only tested. Nothing is proved about
  the total after the step under Rounding.

The tests also compare each call with ordinary arithmetic, on ranges of up to 64 bits, and on two
million values with several callers at once. A script runs this page's examples, and checks that its
`next_heat` is the one that's proved. To check it all, run `stet prove --thorough`, and then
`stet test --thorough --scripts`.

## Timings

These are rough, and are all from one shared machine, a four-core AMD EPYC with AVX-512. The
programs in bench/ measure them. [bench/README.md](bench/README.md) times single calls on the same
machine, beside ordinary loops.

| Ten million cells or particles | One core | Four cores |
|-|-|-|
| 100 steps of `next_heat`, with 11 bits | 2.6 s | 1.2 s |
| 100 steps of the heat flow that leaks | 1.5 s | 0.7 s |
| 100 steps of the Game of Life | 0.16 s | 0.14 s |
| 200 steps of particles in a box, in 420 MB | 6.4 s | 2.4 s |
