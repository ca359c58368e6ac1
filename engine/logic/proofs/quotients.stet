part of quotients

spec fn shifted(value: Int, count: Int) -> Int { value * pow2(count) }

spec fn signed(magnitude: Int, is_negative: Bool) -> Int {
  if is_negative { -magnitude } else { magnitude }
}

// The amount was taken off, if and only if there was enough.
spec fn is_reduced(before: Int, amount: Int, fits: Bool, after: Int) -> Bool {
  fits == (amount <= before) and after == before - if fits { amount } else { 0 }
}

// A quotient's bits are known from `place` up.
spec fn is_divided(dividend: Int, divisor: Int, quotient: Int, rest: Int, place: Int) -> Bool {
  opaque

  dividend == quotient * shifted(divisor, place) + rest and 0 <= rest < shifted(divisor, place)
}

// A root's bits are known from `place` up.
spec fn is_rooted(value: Int, root: Int, rest: Int, place: Int) -> Bool {
  opaque

  value == shifted(root * root, 2 * place) + rest and 0 <= rest < shifted(2 * root + 1, 2 * place)
}

spec fn differ_only_in(before: [Wire], after: [Wire], from: Int, to: Int) -> Bool {
  0 <= from <= to <= before.size
    and after.size == before.size
    and after[..from] == before[..from]
    and after[to..] == before[to..]
}

proof fn one_below(s: State, bits: [Wire], place: Int) {
  require 0 <= place < bits.size
  claim s.number(bits[place..]) == s.bit(bits[place]) + 2 * s.number(bits[place + 1..])
}

// With no bits above it, a window has all of a number but its lowest bits.
proof fn window_is_top(s: State, before: [Wire], after: [Wire], from: Int, to: Int) {
  require differ_only_in(before, after, from, to), s.number(before) < pow2(to)
  claim s.number(before) == shifted(s.number(before[from..to]), from) + s.number(before[..from])
  claim s.number(after) == shifted(s.number(after[from..to]), from) + s.number(before[..from])

  wires.split(s, before, to)
  wires.split(s, before[..to], from)
  wires.split(s, after[..to], from)
}

proof fn division_step(
  s: State,
  dividend: Int,
  divisor: [Wire],
  quotient: Int,
  before: [Wire],
  after: [Wire],
  place: Int,
  fits: Bool,
) {
  (amount, end) = (s.number(divisor), min(place + divisor.size + 1, before.size))

  require differ_only_in(before, after, place, end)
  require is_divided(dividend, amount, quotient, s.number(before), place + 1)
  require s.number(before[place..end]) >= 2 * amount
    or is_reduced(s.number(before[place..end]), amount, fits, s.number(after[place..end]))

  claim is_divided(dividend, amount, 2 * quotient + Int(fits), s.number(after), place)

  unfold is_divided(dividend, amount, quotient, s.number(before), place + 1)
  prove s.number(before) < pow2(end) by { pow2_of_sum(divisor.size, place + 1) }

  prove shifted(amount, place + 1) == 2 * shifted(amount, place)
  window_is_top(s, before, after, place, end)
}

proof fn quotient_fits(dividend: Int, divisor: Int, most: Int, least: Int, width: Int) {
  require 0 <= dividend <= most, 1 <= least <= divisor, most / least < pow2(width)
  claim dividend < shifted(divisor, width)
}

proof fn has_sign(x: Int, y: Int, quotient: Int, rest: Int, wanted: Wanted) {
  require y != 0, is_divided(x.abs(), y.abs(), quotient, rest, 0)
  claim wanted.of(x, y) == match wanted {
    :quotient => if (x < 0) != (y < 0) { -quotient } else { quotient }
    :remainder => if x < 0 { -rest } else { rest }
  }
}

proof fn is_rounded(x: Int, y: Int, quotient: Int, rest: Int, goes_up: Bool) {
  magnitude = quotient + Int(goes_up)

  require y != 0, quotient >= 0, is_divided(x.abs(), y.abs(), quotient, rest, 0)
  require goes_up == (2 * rest + quotient % 2 > y.abs())

  claim nearest_quotient(x, y) == if (x < 0) != (y < 0) { -magnitude } else { magnitude }

  ranges.nearest_is_unique(if (x < 0) != (y < 0) { -magnitude } else { magnitude }, x, y)
}

proof fn root_step(
  s: State,
  value: Int,
  found: [Wire],
  before: [Wire],
  after: [Wire],
  place: Int,
  fits: Bool,
) {
  (root, start) = (s.number(found), 2 * place)
  end = min(start + found.size + 3, before.size)

  require differ_only_in(before, after, start, end), before.size > start + 2 * found.size
  require is_rooted(value, root, s.number(before), place + 1)
  require 4 * root + 1 >= pow2(end - start)
    or is_reduced(s.number(before[start..end]), 4 * root + 1, fits, s.number(after[start..end]))

  claim is_rooted(value, 2 * root + Int(fits), s.number(after), place)

  prove 4 * root + 1 < pow2(end - start) by {
    if found.size > 0 { pow2_grows(found.size + 2, end - start) }
  }

  prove s.number(before) < pow2(end) by { pow2_of_sum(found.size + 1, start + 2) }

  window_is_top(s, before, after, start, end)
  root_grows(value, root, s.number(before), s.number(after), place, fits)
}

proof fn root_grows(value: Int, root: Int, before: Int, after: Int, place: Int, fits: Bool) {
  require place >= 0, is_rooted(value, root, before, place + 1)
  require is_reduced(before, shifted(4 * root + 1, 2 * place), fits, after)
  claim is_rooted(value, 2 * root + Int(fits), after, place)
}
