// Each operation works out its result's range, and then runs a circuit on every tile. It fails with
// :too_wide if that range doesn't fit in 64 bits, and with :sizes_differ if its operands do.

part of bitplanes

pub fn Planes.plus(self, other: Planes) -> Planes fails Error {
  size = common_size(@size(), other.size())
  range = @range.plus(other.range)

  // A constant only moves the range.
  if other.plane_count() == 0 { return Planes { range, offsets: @offsets } }
  if @plane_count() == 0 { return Planes { range, offsets: other.offsets } }

  Planes.build(size, range, (index, edit out, edit _) => {
    circuits.add(@offsets.tile(index), other.offsets.tile(index), edit out)
  })
}

pub fn Planes.minus(self, other: Planes) -> Planes fails Error {
  size = common_size(@size(), other.size())
  range = @range.minus(other.range)
  if other.plane_count() == 0 { return Planes { range, offsets: @offsets } }

  // The difference is least when other is at its high end, so other is measured down from there.
  span = other.range.high - other.range.low
  Planes.build(size, range, (index, edit out, edit scratch) => {
    edit below_high = scratch.right[..other.plane_count()]
    circuits.add_to_constant(span, other.offsets.tile(index), rows.ones, edit below_high)
    circuits.add(@offsets.tile(index), below_high, edit out)
  })
}

pub fn Planes.times(self, other: Planes) -> Planes fails Error {
  _ = common_size(@size(), other.size())
  range = @range.times(other.range)
  if @plane_count() < other.plane_count() {
    product(other, self, range)
  } else {
    product(self, other, range)
  }
}

// Like `x.times(x)`, but its range shows that a square is never negative.
pub fn Planes.squared(self) -> Planes fails Error { product(self, self, @range.squared()) }

// This is fastest if b is the narrower.
fn product(a: Planes, b: Planes, range: Range) -> Planes {
  Planes.build(a.size(), range, (index, edit out, edit scratch) => {
    edit left = scratch.left[..a.magnitude_planes()]
    edit right = scratch.right[..b.magnitude_planes()]
    negative = rows.differ(a.split_sign(index, edit left), b.split_sign(index, edit right))
    if range.low == 0 {
      circuits.multiply(left, right, edit out)
    } else {
      edit magnitude = scratch.work[..out.size]
      circuits.multiply(left, right, edit magnitude)
      circuits.add_to_constant(-range.low, magnitude, negative, edit out)
    }
  })
}

fn Planes.magnitude_planes(self) -> PlaneCount { @range.magnitude().bit_width() }

// Writes the absolute values of one tile, and returns the positions that are negative.
fn Planes.split_sign(self, index: Size, edit magnitude: [Row]) -> Row {
  circuits.split_sign(@range.low, @offsets.tile(index), edit magnitude)
}
