# Notes

## Open questions

- **What happens to a result that needs more than 32 bits?** The spec gives widths of 1 to 32, and
  also asks for exact results, which a sum or product of 32-bit numbers can't have in 32 bits. So an
  array may grow until its range fits neither an Int nor a u64. An operation that could go past
  that is refused. Nothing wraps.
- **Are the numbers signed?** The spec doesn't say. They may be, since a difference has to be exact.
  Division then rounds toward zero, as Stet's `/` does, and the square root of a negative number
  marks its position, as division by zero does.
- **Does each of an array's planes need memory of its own?** The spec says that a plane is dropped
  only when the range shows that it carries no information. An array always has its range's count of
  planes, but one may be shared with another array, be worked out when it's read, or be a constant
  that the arithmetic guarantees, as the second bit of a square is.
- **May a remainder's range be wider than it has to be?** If the ranges allow several divisors and
  several quotients, it runs from zero to just short of the largest divisor, or as far as the
  dividends go. So 100 by 1..=70 is tracked as 0..=69, though no remainder is above 49, and takes
  one more plane until it's tightened. The alternative is to search the divisors on each call, which
  at worst is as hard as factoring the dividend.
- **Should a range allow for a choice that's never made?** `or_else` widens the range to include its
  fallback, even if the divisor's range has no zero, and `select` covers both arrays whatever its
  mask holds. So 2000..=2003 by 1, `or_else(0)`, takes eleven planes where `complete()` takes two,
  and `or_else(-1)` is refused if the range goes above any Int. The alternative is to leave out a
  side that no position takes, but then these ranges would depend on the data.

## Rules that must always hold

1. I get back exactly the numbers that I packed, in their order.
2. Every position gets the result that ordinary arithmetic gives, whatever its neighbors hold.
3. No value is ever outside its array's tracked range.
4. An array has just enough planes for its range: none that it needs is dropped, and none is spare.
   One that's worked out from its operands' planes when it's read keeps no more of those alive than
   that, except that a mask or a one-plane array may keep two.
5. Dividing by zero marks the positions with a zero divisor and no others, and I can't mistake a
   marked position for a number.
6. A total or a count includes each of my positions once, and nothing else.

## Other rules

- A remainder has the sign of its dividend, as with Stet's `%`.
- Packing or tightening an empty array gives it the range 0..=0.
- A sum of no arrays is refused, since it would have no size.
- `to_list<T>()` fails only if a value doesn't fit a T, even if the tracked range is wider.
