// Each operation works out its result's range, and then builds a circuit with that many outputs. It
// fails with :too_wide if the range doesn't fit in 64 bits, and with :sizes_differ if its operands
// do.

part of bitplanes

pub fn Planes.plus(self, other: Planes) -> Planes fails Error {
  claim succeeds == (@size() == other.size() and @range.plus(other.range) succeeds)
  claim if @size() != other.size() { fails :sizes_differ(_, _) } else if fails { fails :too_wide }
  claim if succeeds {
    result.size() == @size() and result.range == @range.plus(other.range)
  }

  claim if succeeds {
    every position in 0..@size() { result.at(position) == @at(position) + other.at(position) }
  }

  _ = common_size(@size(), other.size())
  range = @range.plus(other.range)
  bits = combine(self, other, range.plane_count(), numbers.sum)
  proof has_values(range, bits, position => @at(position) + other.at(position))
  Planes.of(range, bits)
}

pub fn Planes.minus(self, other: Planes) -> Planes fails Error {
  claim succeeds == (@size() == other.size() and @range.minus(other.range) succeeds)
  claim if @size() != other.size() { fails :sizes_differ(_, _) } else if fails { fails :too_wide }
  claim if succeeds {
    result.size() == @size() and result.range == @range.minus(other.range)
  }

  claim if succeeds {
    every position in 0..@size() { result.at(position) == @at(position) - other.at(position) }
  }

  _ = common_size(@size(), other.size())
  range = @range.minus(other.range)
  bits = combine(self, other, range.plane_count(), numbers.difference)
  proof has_values(range, bits, position => @at(position) - other.at(position))
  Planes.of(range, bits)
}

pub fn Planes.times(self, other: Planes) -> Planes fails Error {
  claim succeeds == (@size() == other.size() and @range.times(other.range) succeeds)
  claim if @size() != other.size() { fails :sizes_differ(_, _) } else if fails { fails :too_wide }
  claim if succeeds {
    result.size() == @size() and result.range == @range.times(other.range)
  }

  claim if succeeds {
    every position in 0..@size() { result.at(position) == @at(position) * other.at(position) }
  }

  _ = common_size(@size(), other.size())
  range = @range.times(other.range)
  prove every position in 0..@size() {
    range.low <= @at(position) * other.at(position) <= range.high
  } by {
    ranges.has_product(@range, other.range, i128(@at(position)), i128(other.at(position)))
  }

  bits = combine(self, other, range.plane_count(), products.product)
  proof has_values(range, bits, position => @at(position) * other.at(position))
  Planes.of(range, bits)
}

// Like `x.times(x)`, but its range shows that a square is never negative.
pub fn Planes.squared(self) -> Planes fails Error {
  claim succeeds == (@range.squared() succeeds)
  claim if fails { fails :too_wide }
  claim if succeeds {
    result.size() == @size() and result.range == @range.squared()
  }

  claim if succeeds {
    every position in 0..@size() { result.at(position) == @at(position) * @at(position) }
  }

  range = @range.squared()
  width = range.plane_count()
  bits = @through((edit circuit, number) => products.square(edit circuit, number, width))
  prove every position in 0..@size() { range.low <= @at(position) * @at(position) <= range.high }

  Planes.of(range, bits)
}

inline fn combine(
  a: Planes,
  b: Planes,
  width: Size,
  f: fn(edit Circuit, Number, Number, Size) -> List<Wire>,
) -> Bundle {
  through_both(a, b, (edit circuit, x, y) => f(edit circuit, x, y, width))
}
