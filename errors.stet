// Why a call was refused.
pub type Error =
  // The result's range would fit neither an Int nor a u64.
  | too_wide
  // A range's low end is above its high end.
  | empty_range

Error is Shown {
  fn text(self) -> LogLine {
    match self {
      :too_wide => "the range doesn't fit in 64 bits"
      :empty_range => "the range's low end is above its high end"
    }
  }
}
