import ./engine/batches { batch_size }
import ./test/helpers/samples { Sample, edge_sizes, expect_values, packed }

test "what's packed comes back" (sample: Sample) {
  values = sample.values(70)
  array = packed(values)
  expect_values(array, values)
  for position, value in values { expect array.get(position) == value }
}

test "an array may end anywhere in a word or a tile" {
  size = each(edge_sizes)
  values = Sample { place: :around_zero, bits: 11 }.values(size)
  array = packed(values)
  expect_values(array, values)
  expect array.size() == size and array.get(size - 1) == values.last()
  expect array.get(-1) is none and array.get(size) is none
}

fn expect_round_trips<T: Integer>(place: samples.Place, type_bits: samples.Bits) {
  for bits in 0..=type_bits {
    values = Sample { place, bits }.values(200).filter_map(value => T.narrow(value))
    array = Planes.pack(values)
    expect array.size() == 200 and array.plane_count() == bits
    expect array.to_list<T>() == values
  }
}

test "every integer type comes back, at every width that it has" {
  expect_round_trips<u8>(:from_zero, 8)
  expect_round_trips<u16>(:from_zero, 16)
  expect_round_trips<u32>(:from_zero, 32)
  expect_round_trips<u64>(:from_zero, 64)
  expect_round_trips<i8>(:around_zero, 8)
  expect_round_trips<i16>(:around_zero, 16)
  expect_round_trips<i32>(:around_zero, 32)
  expect_round_trips<Int>(:around_zero, 64)
}

test "a value isn't unpacked into a type that's too narrow for it" {
  expect packed([0, 256]).to_list<u8>() fails :out_of_range(256)
  expect packed([-1, 5]).to_list<u64>() fails :out_of_range(-1)
  expect packed([-128, 127]).to_list<i8>() == [-128, 127]
}

test "a constant takes no planes" {
  expect_values(Planes.filled(3, -9), [-9, -9, -9])
  expect Planes.filled(1 << 50, 7).get(1 << 49) == 7
}

// The values in the widest range that has them.
fn loosely_packed(values: [i128]) -> Planes {
  is_signed = values.any(value => value < 0)
  low: i128 = if is_signed { Int.min_value() } else { 0 }
  packed(values).with_range(Range(low, low + u64.max_value()))
}

test "widening and tightening keep the values" (sample: Sample, size_pick: u8) {
  values = sample.values(edge_sizes[size_pick % edge_sizes.size])
  loose = loosely_packed(values)
  expect loose.plane_count() == 64
  expect_values(loose, values)

  tight = loose.tightened()
  expect tight.range == Range(values.min() else 0, values.max() else 0)
  expect_values(tight, values)
  expect_values(loose.with_range(tight.range), values)
}

test "one stray value is enough to keep a plane" {
  stray: i128 = each(9, 14)
  var values = List.filled_by(8300, position => i128(10 + position % 4))
  values[each(0, 63, 64, 1023, 1024, 2099, 4095, 4096, 8299)] = stray
  expect loosely_packed(values).tightened().plane_count() == 3
  expect loosely_packed(values).with_range(Range(10, 13)) fails :out_of_range(_)
}

test "values are unpacked if they fit the type, even if their range doesn't" {
  array = packed([3, 200]).with_range(Range.signed(11))
  expect array.to_list<u8>() == [3, 200]
  expect array.to_list<i8>() fails :out_of_range(200)
  expect Planes.filled(0, -1).to_list<u8>() == []
}

test "the tests of large arrays have every size of batch" {
  for (size, batch) in samples.batch_sizes { expect batch_size(size) == batch }
  for power in 0..=56 {
    expect samples.batch_sizes.any(((_, batch)) => batch == batch_size(1 << power))
  }
}

test "an array may end on either side of a batch" {
  size = 2 * batch_size(0) + each(-1, 0, 1)
  values = List.filled_by(size, position => i128(position + 1))
  array = packed(values)
  expect_values(array.plus(array), values.map(value => 2 * value))
  expect array.get(size - 1) == size and array.total() == size * (size + 1) / 2
  expect loosely_packed(values).tightened().range == Range(1, size)
  expect array.equal_to(Planes.filled(size, size)).positions() == [size - 1]
}

test "tightening finds a stray value that its samples miss" {
  size = (1 << 19) + 70
  var values = List.filled_by(size, position => i8(position % 8))
  stray: i8 = each(-1, 3, 8)
  values[each(0, (1 << 18) - 1, size - 1)] = stray
  tight = Planes.pack(values).with_range(Range.signed(6)).tightened()
  expect tight.range == Range(min(stray, 0), max(stray, 7)) and tight.to_list<i8>() == values
}

test "a result is deferred only if that keeps no more planes than storing it would" {
  a = packed(Sample { place: :from_zero, bits: 32 }.values(70))
  b = packed(Sample { place: :from_zero, bits: 32, seed: 1 }.values(70))
  expect a.times(b).bits.demands().1 > 0 and a.times(b).stored().bits.demands() == (64, 0)
  expect a.plus(b).bits.demands() == (33, 0) and a.less_than(b).bits.demands() == (1, 0)
}

// What every operation makes of two arrays. One that's refused gives `a` instead.
fn all_results(a: Planes, b: Planes) -> List<Planes> {
  (less, equal) = (a.less_than(b), a.equal_to(b))
  is_small = b.at_most(Planes.filled(b.size(), 5))
  joined = less.union(equal).intersection(is_small)
  var masks = [less, equal, is_small, a.at_least(b), a.greater_than(b)].list()
  masks.extend([less.union(equal), joined, joined.inverted()])

  var results = [a.stored(), a.tightened(), a.with_range(a.tightened().range)].list()
  results.push(a.plus(b) catch :too_wide { a })
  results.push(a.minus(b) catch :too_wide { a })
  results.push(a.times(b) catch :too_wide { a })
  results.push(a.squared() catch :too_wide { a })
  results.push(Planes.sum([a]))
  results.push(Planes.sum([a, b, less.to_planes()]) catch :too_wide { a })
  results.push(joined.select(a, b) catch :too_wide { a })
  results.push(a.with_range(a.range.union(b.range)) catch :too_wide { a })

  ring = Grid { x: Axis(a.size(), :wrap) }
  masks.extend([less.neighbors(ring, Offset(0)), joined.neighbors(ring, Offset(1))])
  results.push(a.neighbors(ring, Offset(1)))
  results.push(a.stencil(ring, [Term(Offset(-1), 2), Term(Offset(0), -1)]) catch :too_wide { a })

  quotient = a.divided_by(b) catch :too_wide { a.remainder(b) }
  for answer in [quotient, a.remainder(b), a.square_root()] {
    masks.push(answer.undefined)
    results.push(answer.values)
    for fallback in [0, 1, 77] { results.push(answer.or_else(fallback)) }
  }

  results + masks.map(mask => mask.to_planes())
}

// Checks every result, both as it is and once its range is narrowed in either way.
fn expect_no_spare_planes(a: Planes, b: Planes) {
  for answer in all_results(a, b) {
    tight = answer.tightened()
    for array in [answer, tight, answer.with_range(tight.range)] {
      expect array.bits.planes.size <= array.plane_count()
    }
  }
}

test "no result keeps spare planes alive" (first: Sample, second: Sample) {
  expect_no_spare_planes(packed(first.values(70)), packed(second.values(70)))
}

test "no result keeps spare planes alive when its operands are narrow or deferred" {
  a = packed(Sample { place: :around_zero, bits: each(0..=3) }.values(70))
  b = packed(Sample { place: :from_zero, bits: each(0..=3), seed: 1 }.values(70))
  expect_no_spare_planes(a, b)
  for operand in all_results(a, b) {
    for other in [operand, b, Planes.filled(70, 0)] { expect_no_spare_planes(operand, other) }
  }
}

test "a mask may keep two planes, but an array that's made from it keeps one" {
  (a, b) = (packed([0, 0, 1, 1]), packed([0, 1, 0, 1]))
  mask = a.less_than(b)
  expect mask.bits.planes.size == 2 and mask.inverted().bits.planes.size == 2
  expect mask.to_planes().bits.planes.size == 1 and a.times(b).bits.planes.size == 1
  expect_values(mask.to_planes(), [0, 1, 0, 0])
}

test "every operation works on empty arrays of any ranges" (first: Sample, second: Sample) {
  a = packed([]).with_range(packed(first.values(70)).range)
  b = packed([]).with_range(packed(second.values(70)).range)
  for array in all_results(a, b) {
    expect_values(array, [])
    expect array.total() == 0 and array.tightened().range == Range.only(0)
  }
}

// Makes every read whose answer is small. On a large array, one that visits each position times
// out.
fn expect_constant(array: Planes, value: i128) {
  size = array.size()
  expect array.get(size - 1) == value and array.total() == value * size
  expect array.tightened().range == Range(value, value)
  expect array.with_range(Range.only(1234)) fails :out_of_range(value)
  if u8.of(value) is none { expect array.to_list<u8>() fails :out_of_range(value) }

  (everywhere, nowhere) = (array.equal_to(array), array.less_than(array))
  expect everywhere.count() == size and everywhere.first() == 0 and everywhere.get(size - 1) == true
  expect nowhere.count() == 0 and nowhere.first() is none and nowhere.positions() == []

  if value < 0 {
    expect array.square_root().complete() fails :undefined_at(0)
  } else {
    expect array.square_root().complete().size() == size
  }
}

// The claims only cover calls that return, so this looks for a panic or a hang at the limits.
test "every operation returns on the largest arrays of the most extreme constants" {
  ends = [Int.min_value(), -1, 0, 1, Int.max_value()]
  (x, y) = (each(ends), each(ends))
  size = 1 << 56
  single = all_results(Planes.filled(1, x), Planes.filled(1, y))
  for at, array in all_results(Planes.filled(size, x), Planes.filled(size, y)) {
    expect_constant(array, single[at].total())
  }
}

test "a deferred circuit doesn't grow without end" {
  var array = packed([-7, 0, 9])
  for _ in 0..300 {
    array = Planes.filled(3, 1).minus(array)
    expect array.bits.demands().1 <= 20 * array.plane_count()
  }

  expect_values(array, [-7, 0, 9])
}
