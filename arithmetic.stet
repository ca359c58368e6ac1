// Each operation works out its result's range, and then runs a circuit on every tile. It fails with
// :too_wide if that range doesn't fit in 64 bits, and with :sizes_differ if its operands do.

part of bitplanes

pub fn Planes.plus(self, other: Planes) -> Planes fails Error {
  size = common_size(@size(), other.size())
  range = @range.plus(other.range)

  // A constant only moves the range.
  if other.plane_count() == 0 { return Planes { range, offsets: @offsets } }
  if @plane_count() == 0 { return Planes { range, offsets: other.offsets } }

  Planes.build(size, range, (index, edit out, edit _) => {
    circuits.add(@offsets.tile(index), other.offsets.tile(index), edit out)
  })
}

pub fn Planes.minus(self, other: Planes) -> Planes fails Error {
  size = common_size(@size(), other.size())
  range = @range.minus(other.range)
  if other.plane_count() == 0 { return Planes { range, offsets: @offsets } }

  // The difference is least when other is at its high end, so other is measured down from there.
  span = other.range.high - other.range.low
  Planes.build(size, range, (index, edit out, edit scratch) => {
    edit below_high = scratch.right[..other.plane_count()]
    circuits.add_to_constant(span, other.offsets.tile(index), rows.ones, edit below_high)
    circuits.add(@offsets.tile(index), below_high, edit out)
  })
}
