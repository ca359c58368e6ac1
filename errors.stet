// Why a call was refused.
pub type Error =
  // The result's range would fit neither an Int nor a u64.
  | too_wide
  // A range's low end is above its high end.
  | empty_range
  // A value doesn't fit the range or the type that was asked for.
  | out_of_range(i128)
  // Two operands have different numbers of positions.
  | sizes_differ(Size, Size)
  // A sum was given no arrays, so it has no size.
  | no_addends
  // This position divided by zero, or took the square root of a negative number.
  | undefined_at(Int)
  // One of a grid's axes has this length.
  | negative_length(Int)
  // The product of a grid's lengths isn't this, the size of the array or the mask.
  | grid_differs(Size)
  // `divided_to_nearest` was given a divisor of zero.
  | zero_divisor
  // A stencil was given no terms.
  | no_terms

Error is Shown {
  fn text(self) -> LogLine {
    match self {
      :too_wide => "the range doesn't fit in 64 bits"
      :empty_range => "the range's low end is above its high end"
      :out_of_range(value) => "{value} is out of range"
      :sizes_differ(a, b) => "the operands have {a} and {b} positions"
      :no_addends => "a sum needs at least one array"
      :undefined_at(position) => "position {position} has no value"
      :negative_length(length) => "an axis can't have the length {length}"
      :grid_differs(size) => "the grid's lengths don't multiply to {size} positions"
      :zero_divisor => "the divisor is zero"
      :no_terms => "a stencil needs at least one term"
    }
  }
}
