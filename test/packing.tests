import bitplanes { Integer, Planes, Range }

import ./helpers/samples { Sample, edge_sizes, expect_round_trip, expect_values, packed }

test "what's packed comes back" (sample: Sample) {
  values = sample.values(70)
  array = packed(values)
  expect_values(array, values)
  for position, value in values { expect array.get(position) == value }
}

test "an array may end anywhere in a word or a tile" {
  size = each(edge_sizes)
  values = Sample { place: :around_zero, bits: 11 }.values(size)
  array = packed(values)
  expect_values(array, values)
  expect array.size() == size and array.get(size - 1) == values.last()
  expect array.get(-1) is none and array.get(size) is none
}

fn check_every_width<T: Integer>(place: samples.Place, type_bits: samples.Bits) {
  for bits in 0..=type_bits {
    values = Sample { place, bits }.values(200).filter_map(value => T.narrow(value))
    expect_round_trip(values)
    expect values.size == 200 and Planes.pack(values).plane_count() == bits
  }
}

test "every integer type comes back, at every width that it has" {
  check_every_width<u8>(:from_zero, 8)
  check_every_width<u16>(:from_zero, 16)
  check_every_width<u32>(:from_zero, 32)
  check_every_width<u64>(:from_zero, 64)
  check_every_width<i8>(:around_zero, 8)
  check_every_width<i16>(:around_zero, 16)
  check_every_width<i32>(:around_zero, 32)
  check_every_width<Int>(:around_zero, 64)
}

test "a value isn't unpacked into a type that's too narrow for it" {
  expect packed([0, 256]).to_list<u8>() fails :out_of_range(256)
  expect packed([-1, 5]).to_list<u64>() fails :out_of_range(-1)
  expect packed([-128, 127]).to_list<i8>() == [-128, 127]
}

test "values are unpacked if they fit the type, even if their range doesn't" {
  array = packed([3, 200]).with_range(Range.signed(11))
  expect array.to_list<u8>() == [3, 200]
  expect array.to_list<i8>() fails :out_of_range(200)
  expect Planes.filled(0, -1).to_list<u8>() == []
}

test "a constant takes no planes" {
  expect_values(Planes.filled(3, -9), [-9, -9, -9])
  expect Planes.filled(1 << 50, 7).get(1 << 49) == 7
}
