# Reviews

## 2027-01-08, at ba6cde3

**No bug found.**

Tried, from callers that aren't committed:

- About 1.7 million results from random chains of arithmetic, comparisons, masks, changes of range,
  `neighbors`, `stencil` and `divided_to_nearest`, each compared with plain lists. The arrays had 0
  to 600,000 positions and up to 64 bits. Constants, offsets, weights, walls and divisors included
  both ends of an Int. None differed, and nothing panicked.
- Rounding of every value from -2^19 to 2^19 - 1, by every divisor from -130 to 130 but zero.
- Sums, chains and stencils of 1,000 to 100,000 terms, including one array repeated and many that
  are nearly alike. The time grew about in step with the count.
- Grids of ten million cells in five shapes, with each edge and the farthest offsets (32 ms at
  most), constants of 2^56 positions, and grids whose lengths overflow or are zero.
- Memory on 100 million cells. A stencil of 441 terms peaked at about five times its result, and 300
  steps of heat flow at 413 MB.
- `stet add` into a new program, which took two minutes, and then the README's heat example there.

For the owner to decide. Each follows the rules as they're written:

1. **A plate that's mostly cold still loses much of its heat.** Take 101 by 101 cells of 0 with 2047
   in the middle one, and the README's step of heat flow. After 100 steps the total is 1,262, which
   is 38% less. A middle square of 10 by 10 cells of 2047 loses 1.8% in 100 steps, and 33% in 1,000.
   Every cell matches an ordinary loop with ties to even, so it's what the ticket asks for. But the
   ticket's aim was to stop the leak, and its figure of 0.001% doesn't carry over to such plates.
   Ten million random 11-bit cells lost 0.0012%. Is a step that keeps the total wanted?
2. **A remainder can take far more planes than it needs** (NOTES.md names this gap). 1,000,000 by
   1,000 and 1,001 gives 0 and 1, but is tracked as 0..=1000, in ten planes where one would do.
   SPEC.md says "just enough planes". The values are right, and `tightened` drops the rest.
3. **`divided_to_nearest(0)` refuses the whole call** with "position 0 has no value", which doesn't
   mention the divisor. A stencil whose weights add up to zero leads there. It's the open question
   in NOTES.md.

## 2027-01-08, second review, at c813482

**No bug found.**

Tried where the first review didn't look, from callers that aren't committed:

- About 12 million results from chains of up to 1,000 calls on arrays that resemble each other: the
  same values packed twice, their opposites, and a copy with its last two values swapped. Masks and
  grids were mixed in. All matched plain lists, and nothing panicked.
- Such chains in other builds: `--no-avx512`, `--dev`, `--min`, JavaScript and Wasm, and also on
  three cores and under valgrind. ARM, Mac and Windows weren't tried, since their runtimes aren't
  installed. Node 22's own WASI often crashed on the largest Wasm run. That seems to be Node's
  fault, since it never did with `--no-turbo-fast-api-calls`, or with a host written by hand.
- All 70,692 ranges whose ends are within one of a power of two or its negative. Each was squared
  and rooted, and combined with itself and three random others. All 2.2 million results were right.
- More than 2^32 positions, as a grid of 65,537 by 65,539: packing, totals, masks, rounding and a
  stencil, whose every cell was checked.
- Loops of up to a million steps on deferred results, a lookup by 2,048 calls of `select`, sorted
  data, and a sum of 20,000 arrays that each have one position set. None took more than seconds.
- As an importer: a claim of my own about `plus`, `stet prove`, `stet release`, my own `Integer`
  type, and the errors for sizes and ranges, which are only tested. Work that `tasks.isolated`
  stopped partway, for time or for memory, left the shared array unharmed.
- The demo and the three benchmarks build and run.

For the owner to decide. None gives a wrong answer:

1. **A short array takes as much memory as one of 4,096 values.** 100,000 arrays of 64 five-bit
   values took 354 MB, where plain bytes would take 6.4 MB. README.md says that "a five-bit value
   takes five bits of memory". It warns that short arrays are slow, but not that they're large.
2. **A list of a ranged type isn't accepted as it is,** though README.md says "any integer type up
   to 64 bits". With `type Cell = Int where 0 <= it < 32`, `Planes.pack(cells)` and
   `to_list<Cell>()` don't compile, and nor does packing a `List<Size>`. `Planes.pack<Int>(cells)`
   works, but neither README.md nor the error suggests it.
3. **Equal arrays that were packed separately are slower than different ones.** On ten million
   32-bit values, `equal_to` took 10 ms against 2.5 ms. A sum of 100 addends that alternate between
   two arrays took 520 ms against 33 ms.
