test "an integer of each width takes that many planes" {
  width = each(1..=32)
  expect Range.unsigned(width).plane_count() == width
  expect Range.signed(width).plane_count() == width
}

test "only a range's length decides its planes" {
  expect Range(1023, 1026).plane_count() == 2
  expect Range(1023, 1027).plane_count() == 3
  expect Range(-7, -7).plane_count() == 0
  expect Range(0, u64.max_value()).plane_count() == 64
  expect Range(Int.min_value(), Int.max_value()).plane_count() == 64
}

test "a range has some values, and they fit one type of word" {
  expect Range(1, 0) fails :empty_range
  expect Range(-1, u64.max_value()) fails :too_wide
  expect Range(0, 1 << 64) fails :too_wide
  expect Range(i128.min_value(), 0) fails :too_wide
}

test "a remainder by a power of two takes no spare plane" {
  width = each(0..=11)
  expect Range.unsigned(11).remainder(Range.only(1 << width)).plane_count() == width
}

expect "{Range.signed(5)}" == "-16..=15"
