# Notes

## Rules that must always hold

1. I get back exactly the numbers that I packed, in their order.
2. Every position gets what ordinary arithmetic on its own values gives. Only `neighbors` and
   `stencil` read other positions, and they give what an ordinary loop over coordinates would.
   Nothing leaks in from the end of another row or layer, or from beyond the last position.
3. No value is ever outside its array's tracked range.
4. An array has just enough planes for its range: none that it needs is dropped, and none is spare.
   It keeps no more alive than that, even if it was made from a mask. A mask may keep two.
5. Dividing by zero marks the positions with a zero divisor and no others, and I can't mistake a
   marked position for a number.
6. A total or a count includes each of my positions once, and nothing else.
7. Each answer of `divided_to_nearest` is within one half of the exact quotient, and is even if it's
   exactly one half away.
8. The README's `next_heat` keeps an insulated plate's total exactly, and every cell in its range.
9. A refusal names its real cause.

## Other rules

- A remainder has the sign of its dividend, as with Stet's `%`.
- The range of `or_else` or `select` covers both sides, whatever the data.
- Packing or tightening an empty array gives it the range 0..=0.
- An empty array unpacks into any type, even one that has no zero.
- `divided_to_nearest` is refused if its range is too wide, even if the array is empty.
- A grid's negative length is refused first, then a product of lengths that isn't the size, and only
  then anything else about the call.
- An axis that a grid doesn't have is one cell long and wraps, so an offset along it does nothing.
- A stencil's range is worked out term by term, even where offsets repeat.
