// Packs an ordinary list into an array, and unpacks it again.

part of bitplanes

// Packs values into planes. The range runs from the least of them to the greatest.
pub fn Planes.pack<T: Integer>(values: [T]) -> Planes {
  claim result.size() == values.size
    and every position, value in values { result.at(position) == value.widen() }
  claim if values.is_empty() {
    result.range == Range.only(0)
  } else {
    result.has_value(result.range.low) and result.has_value(result.range.high)
  }

  (low, high) = list_extremes.of_all(values) else return Planes.filled(0, 0)
  range = Range(low.widen(), high.widen()) catch _ { panic("every integer type fits in a word") }
  bits = packing.pack(values, range.plane_count())

  Planes { range, bits: Frozen.of(bits) }
}

// Unpacks all the values, as in `to_list<u8>()`. It fails if one of them doesn't fit a T.
pub fn Planes.to_list<T: Integer>(self) -> List<T> fails Error {
  claim if succeeds {
    result.size == @size() and every position, value in result { value.widen() == @at(position) }
  }

  claim if fails {
    fails :out_of_range(value) and @has_value(value) and T.narrow(value) is none
  }

  if T.narrow(@range.low) is some(low) and T.narrow(@range.high) is some(high) {
    return @unpacked(low, high)
  }

  if @size() == 0 { return [] }

  // The values may fit, though the tracked range doesn't.
  tight = @tightened()
  least = T.narrow(tight.range.low) else fail :out_of_range(tight.range.low)
  greatest = T.narrow(tight.range.high) else fail :out_of_range(tight.range.high)
  tight.unpacked(least, greatest)
}

// Having both ends as a T shows that every value fits one, unless T may have gaps.
fn Planes.unpacked<T: Integer>(self, low: T, _high: T) -> List<T> fails Error {
  proved require low.widen() == @range.low and _high.widen() == @range.high
  claim if succeeds {
    result.size == @size() and every position, value in result { value.widen() == @at(position) }
  }

  claim if fails {
    fails :out_of_range(value) and @has_value(value) and T.narrow(value) is none
  }

  values = unpacking.unpack(@distances_above(@range.low, @plane_count()), low)
  prove every position, value in values { value.widen() == @at(position) } by {
    unfold unpacking.is_sum(value, low, @at(position) - @range.low)
  }

  values
}
