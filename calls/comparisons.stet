// Compares two arrays at each position, which gives a mask.

part of bitplanes

pub fn Planes.less_than(self, other: Planes) -> Mask fails Error {
  claim succeeds == (@size() == other.size())
  claim if fails { fails :sizes_differ(_, _) }
  claim if succeeds {
    result.marks(@size(), position => @at(position) < other.at(position))
  }

  compare(self, other, numbers.is_less)
}

pub fn Planes.at_least(self, other: Planes) -> Mask fails Error {
  claim succeeds == (@size() == other.size())
  claim if fails { fails :sizes_differ(_, _) }
  claim if succeeds {
    result.marks(@size(), position => @at(position) >= other.at(position))
  }

  compare(self, other, (edit circuit, a, b) => numbers.is_less(edit circuit, a, b).inverted())
}

pub fn Planes.greater_than(self, other: Planes) -> Mask fails Error {
  claim succeeds == (@size() == other.size())
  claim if fails { fails :sizes_differ(_, _) }
  claim if succeeds {
    result.marks(@size(), position => @at(position) > other.at(position))
  }

  compare(self, other, (edit circuit, a, b) => numbers.is_less(edit circuit, b, a))
}

pub fn Planes.at_most(self, other: Planes) -> Mask fails Error {
  claim succeeds == (@size() == other.size())
  claim if fails { fails :sizes_differ(_, _) }
  claim if succeeds {
    result.marks(@size(), position => @at(position) <= other.at(position))
  }

  compare(self, other, (edit circuit, a, b) => numbers.is_less(edit circuit, b, a).inverted())
}

pub fn Planes.equal_to(self, other: Planes) -> Mask fails Error {
  claim succeeds == (@size() == other.size())
  claim if fails { fails :sizes_differ(_, _) }
  claim if succeeds {
    result.marks(@size(), position => @at(position) == other.at(position))
  }

  compare(self, other, numbers.is_equal)
}

inline fn compare(a: Planes, b: Planes, holds: fn(edit Circuit, Number, Number) -> Wire) -> Mask
    fails Error {
  _ = common_size(a.size(), b.size())
  Mask.of(through_both(a, b, (edit circuit, x, y) => [holds(edit circuit, x, y)]))
}
