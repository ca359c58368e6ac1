# Notes

## Open questions

- Does the heat step have to take cells that need all 64 bits? It's to keep the total "whatever its
  cells hold", but two such cells' difference fits no word. For now it takes any range within -2^62
  to 2^62 - 1. Past that it may be refused with `:too_wide`, and never gives a wrong total.

## Rules that must always hold

1. I get back exactly the numbers that I packed, in their order.
2. Every position gets the result that ordinary arithmetic gives, whatever its neighbors hold. Only
   `neighbors` and `stencil` read other positions.
3. No value is ever outside its array's tracked range.
4. An array has just enough planes for its range: none that it needs is dropped, and none is spare.
   It keeps no more alive than that, even if it was made from a mask. A mask may keep two.
5. Dividing by zero marks the positions with a zero divisor and no others, and I can't mistake a
   marked position for a number.
6. A total or a count includes each of my positions once, and nothing else.
7. Every cell of a grid gets exactly what an ordinary loop over coordinates would give. Nothing
   leaks in from the end of another row or layer, or from beyond the last position.
8. Each answer of `divided_to_nearest` is within one half of the exact quotient, and is even if it's
   exactly one half away.
9. The README's `next_heat` keeps an insulated plate's total exactly, and every cell in its range.
10. A refusal names its real cause.

## Other rules

- A result may grow past 32 bits, until its range fits neither an Int nor a u64.
- Values may be signed. `divided_by` rounds toward zero, and a negative number's root marks its
  position.
- `divided_to_nearest` takes one Int, of either sign, for all positions. Its range is the smallest
  that the array's range allows, and it's refused if that's too wide, even if the array is empty.
- A plane may be shared, deferred or a known constant.
- A remainder has the sign of its dividend, as with Stet's `%`.
- With several divisors and several quotients, a remainder's range may be wider than needed: 100 by
  1..=70 is tracked as 0..=69, though no remainder is above 49.
- The range of `or_else` or `select` covers both sides, whatever the data.
- Packing or tightening an empty array gives it the range 0..=0.
- A sum of no arrays is refused, since it would have no size.
- `to_list<T>()` fails only if a value doesn't fit a T, even if the tracked range is wider. An empty
  array fits any T, even one that has no zero.
- A grid is refused if a length is negative, or else if its lengths' exact product isn't the size.
  That comes before any other refusal.
- An axis that a grid doesn't have is one cell long and wraps, so an offset along it does nothing.
- Neighbors keep the array's range if no cell takes the wall value, as on an empty grid. The range
  is that value alone if every cell takes it. Otherwise it's the smallest that covers both, and the
  call is refused if that's too wide.
- A stencil's range is the sum of each weight times its neighbor's range, term by term, even where
  offsets repeat. Only that final range can be too wide: a neighbor's, a term's or a partial sum's
  may be any size.
- A stencil's memory doesn't grow by an array for each term.
