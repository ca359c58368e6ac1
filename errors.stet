// Why a call was refused.
pub type Error =
  // The result's range would fit neither an Int nor a u64.
  | too_wide
  // A range's low end is above its high end.
  | empty_range
  // A value doesn't fit the range or the type that was asked for.
  | out_of_range(i128)
  // Two operands have different numbers of positions.
  | sizes_differ(Size, Size)
  // A sum was given no arrays, so it has no size.
  | no_addends
  // This position divided by zero, or took the square root of a negative number.
  | undefined_at(Int)

Error is Shown {
  fn text(self) -> LogLine {
    match self {
      :too_wide => "the range doesn't fit in 64 bits"
      :empty_range => "the range's low end is above its high end"
      :out_of_range(value) => "{value} is out of range"
      :sizes_differ(a, b) => "the operands have {a} and {b} positions"
      :no_addends => "a sum needs at least one array"
      :undefined_at(position) => "position {position} has no value"
    }
  }
}
