// Each operation works out its result's range, and then builds a circuit with that many outputs. It
// fails with :too_wide if the range doesn't fit in 64 bits, and with :sizes_differ if its operands
// do.

part of bitplanes

pub fn Planes.plus(self, other: Planes) -> Planes fails Error {
  _ = common_size(@size(), other.size())
  combine(self, other, @range.plus(other.range), numbers.sum)
}

pub fn Planes.minus(self, other: Planes) -> Planes fails Error {
  _ = common_size(@size(), other.size())
  combine(self, other, @range.minus(other.range), numbers.difference)
}

pub fn Planes.times(self, other: Planes) -> Planes fails Error {
  _ = common_size(@size(), other.size())
  combine(self, other, @range.times(other.range), products.product)
}

// Like `x.times(x)`, but its range shows that a square is never negative.
pub fn Planes.squared(self) -> Planes fails Error {
  range = @range.squared()
  width = range.plane_count()
  Planes.of(range, @through((edit circuit, number) => products.square(edit circuit, number, width)))
}

inline fn combine(
  a: Planes,
  b: Planes,
  range: Range,
  f: fn(edit Circuit, Number, Number, Size) -> List<Wire>,
) -> Planes {
  width = range.plane_count()
  Planes.of(range, through_both(a, b, (edit circuit, x, y) => f(edit circuit, x, y, width)))
}
