import bitplanes { Planes, Range }

import ./helpers/samples { Sample, edge_sizes, expect_values, loosely_packed }

test "widening and tightening keep the values" (sample: Sample, size_pick: u8) {
  values = sample.values(edge_sizes[size_pick % edge_sizes.size])
  loose = loosely_packed(values)
  expect loose.plane_count() == 64
  expect_values(loose, values)

  tight = loose.tightened()
  expect tight.range == Range(values.min() else 0, values.max() else 0)
  expect_values(tight, values)
  expect_values(loose.with_range(tight.range), values)
}

test "one stray value is enough to keep a plane" {
  stray: i128 = each(9, 14)
  var values = List.filled_by(8300, position => i128(10 + position % 4))
  values[each(0, 63, 64, 1023, 1024, 2099, 4095, 4096, 8299)] = stray
  expect loosely_packed(values).tightened().plane_count() == 3
  expect loosely_packed(values).with_range(Range(10, 13)) fails :out_of_range(_)
}

test "tightening finds a stray value that its samples miss" {
  size = (1 << 19) + 70
  var values = List.filled_by(size, position => i8(position % 8))
  stray: i8 = each(-1, 3, 8)
  values[each(0, (1 << 18) - 1, size - 1)] = stray
  tight = Planes.pack(values).with_range(Range.signed(6)).tightened()
  expect tight.range == Range(min(stray, 0), max(stray, 7)) and tight.to_list<i8>() == values
}
