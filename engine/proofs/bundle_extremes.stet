// Why narrowing the candidates from the top plane down finds the greatest number.

part of bundle_extremes

// A position's bits from `place` up, each of them flipped unless `flip` is zero.
spec fn top(planes: [Output], flip: u64, place: Int, position: Int) -> Int {
  opaque

  decreases max(planes.size - place, 0)
  claim result >= 0 and (place < planes.size or result == 0)

  plane = planes.get(place) else return 0
  2 * top(planes, flip, place + 1, position) + Int(rows_have(plane.rows, position) != (flip != 0))
}

// Whether it's the greatest of the first positions' numbers, or 0 if there are none.
spec fn is_greatest(best: u64, planes: [Output], flip: u64, end: Int) -> Bool {
  opaque

  if end == 0 { return best == 0 }
  (every position in 0..end { top(planes, flip, 0, position) <= best })
    and any position in 0..end { top(planes, flip, 0, position) == best }
}

// Whether the candidates are just those of a tile's positions whose top bits are the greatest.
spec fn are_leading(
  candidates: Row,
  found: Int,
  planes: [Output],
  flip: u64,
  place: Int,
  start: Int,
  size: Int,
) -> Bool {
  opaque

  (any at in 0..tile_size { row_has(candidates, at) }) and every at in 0..tile_size {
    is_ranked(row_has(candidates, at), at < size, top(planes, flip, place, start + at), found)
  }
}

spec fn is_ranked(is_candidate: Bool, is_present: Bool, bits: Int, found: Int) -> Bool {
  if is_present { bits <= found and is_candidate == (bits == found) } else { not is_candidate }
}

spec fn is_narrowed(before: Row, after: Row, row: Row, flip: u64, is_set: Bool) -> Bool {
  opaque

  if is_set {
    (any at in 0..tile_size { row_has(after, at) })
      and every at in 0..tile_size { row_has(after, at) == survives(before, row, flip, at) }
  } else {
    after == before and every at in 0..tile_size { not survives(before, row, flip, at) }
  }
}

spec fn survives(candidates: Row, row: Row, flip: u64, at: Int) -> Bool {
  row_has(candidates, at) and row_has(row, at) != (flip != 0)
}

proof fn narrows_words(before: Row, after: Row, row: Row, flip: u64, is_set: Bool) {
  require flip == 0 or flip == all_ones
  require is_set != every at in 0..row_words { before[at] & (row[at] ^ flip) == 0 }
  require if is_set {
    every at in 0..row_words { after[at] == before[at] & (row[at] ^ flip) }
  } else {
    after == before
  }

  claim is_narrowed(before, after, row, flip, is_set)
}

proof fn all_lead(candidates: Row, planes: [Output], flip: u64, start: Int, size: Int) {
  require size > 0, every at in 0..tile_size { row_has(candidates, at) == (at < size) }
  claim are_leading(candidates, 0, planes, flip, planes.size, start, size)
}

proof fn still_lead(
  before: Row,
  found: Int,
  after: Row,
  is_set: Bool,
  planes: [Output],
  flip: u64,
  place: Int,
  tile: Int,
  size: Int,
) {
  start = tile * tile_size

  require 0 <= place < planes.size, 0 <= tile < planes[place].rows.size
  require are_leading(before, found, planes, flip, place + 1, start, size)
  require is_narrowed(before, after, planes[place].rows[tile], flip, is_set)

  claim are_leading(after, 2 * found + Int(is_set), planes, flip, place, start, size)

  prove every at in 0..tile_size {
    is_ranked(
      row_has(after, at),
      at < size,
      top(planes, flip, place, start + at),
      2 * found + Int(is_set),
    )
  }
}

proof fn stays_below(planes: [Output], flip: u64, place: Int, position: Int, best: u64) {
  require 0 <= place < planes.size <= 64, top(planes, flip, place, position) < best >> place
  decreases place
  claim top(planes, flip, 0, position) < best

  if place > 0 { stays_below(planes, flip, place - 1, position, best) }
}

proof fn cannot_win(
  candidates: Row,
  found: Int,
  best: u64,
  planes: [Output],
  flip: u64,
  place: Int,
  start: Int,
  size: Int,
) {
  require 0 <= place < planes.size <= 64,
    start >= 0,
    0 < size <= tile_size,
    0 <= found < best >> place
  require is_greatest(best, planes, flip, start),
    are_leading(candidates, found, planes, flip, place, start, size)
  claim is_greatest(best, planes, flip, start + size)

  prove every position in start..start + size { top(planes, flip, 0, position) < best } by {
    stays_below(planes, flip, place, position, best)
  }
}

proof fn top_is_number(planes: [Output], place: Int, position: Int) {
  require 0 <= place <= planes.size
  decreases planes.size - place
  claim number_in(planes, position)
    == top(planes, 0, place, position) * pow2(place) + number_in(planes[..place], position)
  claim top(planes, 0, place, position) + top(planes, all_ones, place, position)
    == pow2(planes.size - place) - 1

  if place < planes.size { top_is_number(planes, place + 1, position) }
}

proof fn has_extremes(planes: [Output], size: Int, greatest: u64, greatest_opposite: u64) {
  least = (all_ones >> (64 - planes.size)) - greatest_opposite

  require size > 0, 0 < planes.size <= 64
  require is_greatest(greatest, planes, 0, size),
    is_greatest(greatest_opposite, planes, all_ones, size)

  claim every at in 0..size { least <= number_in(planes, at) <= greatest }
  claim any at in 0..size { number_in(planes, at) == least }
  claim any at in 0..size { number_in(planes, at) == greatest }

  prove all_ones >> (64 - planes.size) == pow2(planes.size) - 1 by { pow2_is_shift(planes.size) }
  prove every at in 0..size {
    top(planes, 0, 0, at) == number_in(planes, at)
      and top(planes, all_ones, 0, at) == pow2(planes.size) - 1 - number_in(planes, at)
  } by {
    top_is_number(planes, 0, at)
  }
}
