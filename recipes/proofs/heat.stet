// Why a step keeps the total: what a cell gains across a side, its neighbor loses. Nothing here is
// compiled.

part of heat

// This is what `Planes.total` returns.
spec fn total_of(heat: Planes) -> Int {
  range_list(0, heat.size()).sum(position => heat.at(position))
}

// An eighth, to the nearest, with ties to even.
spec fn eighth(difference: Int) -> Int {
  (difference + 3 + difference.floor_div(8).floor_mod(2)).floor_div(8)
}

// Both cells of a side round alike, and four sides can't take a cell past all its neighbors.
proof fn eighth_is_fair(difference: Int) {
  about eighth(difference)
  claim eighth(-difference) == -eighth(difference)
  claim min(difference, 0) <= 4 * eighth(difference) <= max(difference, 0)
}

spec fn gain_at(heat: Planes, plate: Grid, side: Offset, position: Int) -> Int {
  eighth(heat.neighbor_at(position, plate, side, 0) - heat.at(position))
}

spec fn heat_after(heat: Planes, plate: Grid, position: Int) -> Int {
  heat.at(position)
    + gain_at(heat, plate, Offset(1, 0), position)
    + gain_at(heat, plate, Offset(-1, 0), position)
    + gain_at(heat, plate, Offset(0, 1), position)
    + gain_at(heat, plate, Offset(0, -1), position)
}

spec fn is_insulated(plate: Grid) -> Bool {
  plate.x.edge is :nearest and plate.y.edge is :nearest and plate.z == Axis(1, :wrap)
}

proof fn neighbors_of(plate: Grid, size: Int, p: Int) {
  (w, h) = (plate.x.length, plate.y.length)

  require is_insulated(plate), plate.fits(size), 0 <= p < size

  claim w > 0
  claim plate.neighbor(p, Offset(1, 0)) is some(q) and q == if (p + 1) % w == 0 { p } else { p + 1 }
  claim plate.neighbor(p, Offset(-1, 0)) is some(q) and q == if p % w == 0 { p } else { p - 1 }
  claim plate.neighbor(p, Offset(0, 1)) is some(q) and q == if p + w < size { p + w } else { p }
  claim plate.neighbor(p, Offset(0, -1)) is some(q) and q == if p >= w { p - w } else { p }
  prove 0 <= p / w < h
}

spec fn sum_below(end: Int, f: fn(Int) -> Int) -> Int { range_list(0, max(end, 0)).sum(f) }

// The first cells change only by what they gain from later ones: across the last one's right side,
// and across the lower sides of the last row's worth.
proof fn keeps_total_below(heat: Planes, plate: Grid, next: Planes, end: Int) {
  require is_insulated(plate), plate.fits(heat.size()), 0 <= end <= heat.size()
  require every position in 0..heat.size() {
    next.at(position) == heat_after(heat, plate, position)
  }

  decreases end
  claim sum_below(end, p => next.at(p))
    == sum_below(end, p => heat.at(p))
      + (if end > 0 { gain_at(heat, plate, Offset(1, 0), end - 1) } else { 0 })
      + sum_below(end, p => gain_at(heat, plate, Offset(0, 1), p))
      - sum_below(end - plate.x.length, p => gain_at(heat, plate, Offset(0, 1), p))

  if end > 0 {
    keeps_total_below(heat, plate, next, end - 1)
    neighbors_of(plate, heat.size(), end - 1)
    if end > 1 { neighbors_of(plate, heat.size(), end - 2) }
    if end > plate.x.length { neighbors_of(plate, heat.size(), end - 1 - plate.x.length) }
  }
}

proof fn last_row_is_closed(heat: Planes, plate: Grid, end: Int) {
  start = heat.size() - plate.x.length

  require is_insulated(plate), plate.fits(heat.size()), 0 <= start <= end <= heat.size()
  decreases end

  claim sum_below(end, p => gain_at(heat, plate, Offset(0, 1), p))
    == sum_below(start, p => gain_at(heat, plate, Offset(0, 1), p))

  if end > start {
    last_row_is_closed(heat, plate, end - 1)
    neighbors_of(plate, heat.size(), end - 1)
  }
}

proof fn keeps_total(heat: Planes, plate: Grid, next: Planes) {
  size = heat.size()

  require is_insulated(plate), plate.fits(size), next.size() == size
  require every position in 0..size { next.at(position) == heat_after(heat, plate, position) }

  claim total_of(next) == total_of(heat)

  if size > 0 {
    keeps_total_below(heat, plate, next, size)
    neighbors_of(plate, size, size - 1)
    last_row_is_closed(heat, plate, size)
  }
}

spec fn has_63_bits(heat: Planes) -> Bool {
  -(1 << 62) <= heat.range.low and heat.range.high < 1 << 62
}

proof fn has_no_walls(plate: Grid, range: Range, side: Offset) {
  require is_insulated(plate), plate.shortest() >= 0
  claim plate.neighbor_range(range, side, 0).0 == range.low
    and plate.neighbor_range(range, side, 0).1 == range.high
}

proof fn keeps_range(heat: Planes, plate: Grid, next: Planes) {
  require is_insulated(plate), plate.fits(heat.size()), next.size() == heat.size()
  require every position in 0..heat.size() {
    next.at(position) == heat_after(heat, plate, position)
  }

  claim every position in 0..heat.size() {
    heat.range.low <= next.at(position) <= heat.range.high
  } by {
    neighbors_of(plate, heat.size(), position)
  }
}
