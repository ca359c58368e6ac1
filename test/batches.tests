// Arrays of many batches, at each size that a batch can have.

import bitplanes { Planes, Range }

import ./helpers/samples { batch_sizes, expect_positions, expect_values, loosely_packed, packed }

// The positions on both sides of every place where a batch of any size could start, one more inside
// each such batch, and the last of all.
fn landmarks(size: Size) -> List<Int> {
  var positions = [size - 1].list()
  for start in 0..size by batch_sizes[0].1 { positions.extend([start - 1, start, start + 12_345]) }

  positions.filter(position => 0 <= position < size)
}

// A number from -15 to 15. No two batches have the same one at the same place in them, unless
// they're 31 batches apart.
fn value_at(position: Int) -> i8 { i8(position % 31 - 15) }

test "one position can be read from any batch, whether it's stored or deferred" {
  (size, _) = each(batch_sizes)
  array = Planes.pack(List.filled_by(size, value_at))
  squares = array.squared()
  is_negative = array.less_than(Planes.filled(size, 0))
  roots = array.square_root()
  for position in landmarks(size) {
    value = Int(value_at(position))
    expect array.get(position) == value and squares.get(position) == value * value
    expect is_negative.get(position) == (value < 0)
    expect roots.get(position) == if value >= 0 { some(i128(value.isqrt())) } else { none }
  }
}

test "the first zero divisor is reported from any batch, though later batches have more" {
  (size, batch) = each(batch_sizes)
  zeros = [batch - 1, batch, batch + 64, 3 * batch + 4097, size - 1]
  var divisors = List.filled(size, u8(1))
  for first, position in reverse zeros {
    divisors[position] = 0
    answer = Planes.filled(size, 1).divided_by(Planes.pack(divisors))
    expect answer.complete() fails :undefined_at(position)
    expect_positions(answer.undefined, size, zeros[first..])
  }
}

test "every batch is unpacked, totaled and measured" {
  (size, batch) = each(batch_sizes)
  var values = List.filled_by(size, value_at)
  values[batch] = -17
  values[size - 1] = 20
  array = Planes.pack(values).with_range(Range.signed(8))
  expect array.to_list<i8>() == values
  expect array.total() == values.sum(value => Int(value))
  expect array.squared().total() == values.sum(value => Int(value) * value)
  expect array.tightened().range == Range(-17, 20)
}

test "an array may end on either side of a batch" {
  size = 2 * batch_sizes[0].1 + each(-1, 0, 1)
  values = List.filled_by(size, position => i128(position + 1))
  array = packed(values)
  expect_values(array.plus(array), values.map(value => 2 * value))
  expect array.get(size - 1) == size and array.total() == size * (size + 1) / 2
  expect loosely_packed(values).tightened().range == Range(1, size)
  expect array.equal_to(Planes.filled(size, size)).positions() == [size - 1]
}
