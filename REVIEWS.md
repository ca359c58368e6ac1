# Reviews

## 2027-01-08, at ba6cde3

**No bug found.**

Tried, from callers that aren't committed:

- About 1.7 million results from random chains of arithmetic, comparisons, masks, changes of range,
  `neighbors`, `stencil` and `divided_to_nearest`, each compared with plain lists. The arrays had 0
  to 600,000 positions and up to 64 bits. Constants, offsets, weights, walls and divisors included
  both ends of an Int. None differed, and nothing panicked.
- Rounding of every value from -2^19 to 2^19 - 1, by every divisor from -130 to 130 but zero.
- Sums, chains and stencils of 1,000 to 100,000 terms, including one array repeated and many that
  are nearly alike. The time grew about in step with the count.
- Grids of ten million cells in five shapes, with each edge and the farthest offsets (32 ms at
  most), constants of 2^56 positions, and grids whose lengths overflow or are zero.
- Memory on 100 million cells. A stencil of 441 terms peaked at about five times its result, and 300
  steps of heat flow at 413 MB.
- `stet add` into a new program, which took two minutes, and then the README's heat example there.

For the owner to decide. Each follows the rules as they're written:

1. **A plate that's mostly cold still loses much of its heat.** Take 101 by 101 cells of 0 with 2047
   in the middle one, and the README's step of heat flow. After 100 steps the total is 1,262, which
   is 38% less. A middle square of 10 by 10 cells of 2047 loses 1.8% in 100 steps, and 33% in 1,000.
   Every cell matches an ordinary loop with ties to even, so it's what the ticket asks for. But the
   ticket's aim was to stop the leak, and its figure of 0.001% doesn't carry over to such plates.
   Ten million random 11-bit cells lost 0.0012%. Is a step that keeps the total wanted?
2. **A remainder can take far more planes than it needs** (NOTES.md names this gap). 1,000,000 by
   1,000 and 1,001 gives 0 and 1, but is tracked as 0..=1000, in ten planes where one would do.
   SPEC.md says "just enough planes". The values are right, and `tightened` drops the rest.
3. **`divided_to_nearest(0)` refuses the whole call** with "position 0 has no value", which doesn't
   mention the divisor. A stencil whose weights add up to zero leads there. It's the open question
   in NOTES.md.
