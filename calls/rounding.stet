// Divides a whole array by one number. Every position has an answer, or else the call is refused.

part of bitplanes

// Divides every value by one number. Each gets the integer that's nearest to its exact quotient, or
// the even one in a tie. A divisor of zero is refused, unless the array is empty.
pub fn Planes.divided_to_nearest(self, divisor: Int) -> Planes fails Error {
  claim succeeds
    == if divisor == 0 { @size() == 0 } else { @range.divided_to_nearest(divisor) succeeds }
  claim if fails {
    if divisor == 0 { fails :zero_divisor } else { fails :too_wide }
  }

  claim if succeeds {
    result.size() == @size() and result.range == @range.divided_to_nearest(divisor)
  }

  claim if succeeds {
    every position in 0..@size() {
      ranges.is_nearest(result.at(position), @at(position), divisor)
    }
  }

  if divisor == 0 {
    if @size() > 0 { fail :zero_divisor }
    return Planes.filled(0, 0)
  }

  range = @range.divided_to_nearest(divisor)
  prove every position in 0..@size() {
    range.low <= ranges.nearest_quotient(@at(position), divisor) <= range.high
  }

  width = range.plane_count()
  bits = @through((edit circuit, x) => quotients.divide_to_nearest(edit circuit, x, divisor, width))
  proof has_values(range, bits, position => ranges.nearest_quotient(@at(position), divisor))
  Planes.of(range, bits)
}
