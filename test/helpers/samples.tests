// Makes arrays for the tests, and compares them with plain lists.

import random

import bitplanes { Integer, Mask, Partial, Planes, Range }

// Sizes on both sides of the end of a word and of a tile.
pub const edge_sizes = [0, 1, 63, 64, 65, 1023, 1024, 1025, 2100, 4095, 4096, 4097, 8300]

// Sizes on both sides of each point where the batches get larger, and the size of a batch at each.
pub const batch_sizes = [
  ((1 << 20) - 1, 1 << 16),
  (1 << 20, 1 << 17),
  ((1 << 21) - 1, 1 << 17),
  ((1 << 21) + 70, 1 << 18),
]

// Where a sample's range lies. The last three put it at the limits of an Int or a u64.
pub type Place =
  | from_zero
  | around_zero
  | below_zero
  | near(i8)
  | far(Int)
  // On both sides of a power of two, so that the bits above its planes aren't constant.
  | around_power(Bits)
  | around_negated_power(Bits)
  | bottom
  | middle
  | top

pub type Bits = Int where 0 <= it <= 64

// A range of up to 2^bits values, and a seed for choosing some of them.
pub data Sample { place: Place, bits: Bits, is_full: Bool = true, seed: u8 = 0 }

pub fn Sample.values(self, size: Size) -> List<i128> {
  var rng = random.stream(@seed, @bits)
  all_ones = (i128(1) << @bits) - 1
  span = if @is_full { all_ones } else { i128(rng.next()) & all_ones }
  low: i128 = match @place {
    :from_zero => 0
    :around_zero => -(span + 1) / 2
    :below_zero => max(-span - 1, i128(Int.min_value()))
    :near(start) => min(i128(start), Int.max_value() - span)
    :far(start) => min(i128(start), Int.max_value() - span)
    :around_power(power) => ((i128(1) << power) - (span + 1) / 2).clamp(0, u64.max_value() - span)
    :around_negated_power(power) => max(-(i128(1) << power) - (span + 1) / 2, i128(Int.min_value()))
    :bottom => Int.min_value()
    :middle => Int.max_value() - span
    :top => u64.max_value() - span
  }

  // The ends, and the values nearest zero, are far likelier than chance would make them.
  List.filled_by(size, _ => match rng.below(8) {
    0 => low
    1 => low + span
    2 => i128(rng.below(3) - 1).clamp(low, low + span)
    3 => i128(Int.wrap(rng.next()) >> rng.below(64)).clamp(low, low + span)
    else => low + i128(rng.next()) % (span + 1)
  })
}

pub fn packed(values: [i128]) -> Planes {
  if values.any(value => value < 0) { return Planes.pack(values.map(value => Int(value))) }
  Planes.pack(values.map(value => u64(value)))
}

// The values in the widest range that has them.
pub fn loosely_packed(values: [i128]) -> Planes {
  is_signed = values.any(value => value < 0)
  low: i128 = if is_signed { Int.min_value() } else { 0 }
  packed(values).with_range(Range(low, low + u64.max_value()))
}

// A mask that has just these positions set.
pub fn mask_of(size: Size, positions: [Int]) -> Mask {
  bits = Planes.pack(List.filled_by(size, position => Int(positions.has(position))))
  bits.equal_to(Planes.filled(size, 1))
}

// Expects exactly these values, inside the tracked range, in just enough planes for it.
pub fn expect_values(array: Planes, expected: [i128]) {
  unpacked = if array.range.low < 0 {
    array.to_list<Int>().map(value => i128(value))
  } else {
    array.to_list<u64>().map(value => i128(value))
  }

  expect unpacked == expected
  expect expected.all(value => array.range.low <= value <= array.range.high)

  span = array.range.high - array.range.low
  capacity = i128(1) << array.plane_count()
  expect capacity / 2 <= span < capacity
}

pub fn expect_array(array: Planes, values: [i128], range: Range, plane_count: Int) {
  expect_values(array, values)
  expect array.range == range and array.plane_count() == plane_count
}

// Expects that the values come back, both in a word and in their own type.
pub fn expect_round_trip<T: Integer>(values: [T]) {
  array = Planes.pack(values)
  expect_values(array, values.map(value => value.widen()))
  expect array.size() == values.size and array.to_list<T>() == values
}

pub fn pairwise<R>(xs: [i128], ys: [i128], f: fn(i128, i128) -> R) -> List<R> {
  List.filled_by(xs.size, position => f(xs[position], ys[position]))
}

// Every range inside -limit..=limit.
pub fn ranges_within(limit: Int) -> List<Range> {
  var ranges = List<Range>()
  for low in -limit..=limit {
    for high in low..=limit { ranges.push(Range(low, high)) }
  }

  ranges
}

// Calls check with every pair of those ranges, as two lists that pair each value of one range with
// each value of the other.
pub fn each_small_pair<E>(limit: Int, check: fn([i128], [i128]) fails E) fails E {
  ranges = ranges_within(limit) catch _ { panic("a small range fits a word") }
  for a in ranges {
    for b in ranges {
      (x_count, y_count) = (Int(a.high - a.low) + 1, Int(b.high - b.low) + 1)
      xs = List.filled_by(x_count * y_count, at => a.low + at % x_count)
      ys = List.filled_by(x_count * y_count, at => b.low + at / x_count)
      check(xs, ys)
    }
  }
}

// Calls check with numbers of every pair of widths from 1 to 32, both unsigned and signed.
pub fn each_width_pair<E>(check: fn([i128], [i128]) fails E) fails E {
  var lists = List<List<i128>>()
  for bits in 1..=32 {
    for place in [Place.from_zero, :around_zero] { lists.push(Sample { place, bits }.values(70)) }
  }

  for xs in lists {
    for ys in lists { check(xs, ys.reversed()) }
  }
}

// Tries the integers around the exact quotient, and takes the nearest, and then the even one.
pub fn plain_quotient(x: i128, divisor: Int) -> i128 {
  around = [x / divisor - 1, x / divisor, x / divisor + 1]
  around.min_by(q => ((x - q * divisor).abs(), q % 2 != 0)) else panic("there are three")
}

// Whether an Int holds all of these, or else a u64 does.
pub fn fit_one_type(values: [i128]) -> Bool {
  values.all(value => Int.of(value) is not none) or values.all(value => u64.of(value) is not none)
}

// Expects that each call that reads the whole mask finds just these positions.
pub fn expect_positions(mask: Mask, size: Size, positions: [Int]) {
  var words = List.filled(size.ceil_div(64), u64(0))
  for position in positions { words[position / 64] += u64(1) << (position % 64) }

  expect mask.size() == size and mask.first() == positions.first()
  expect mask.positions() == positions and mask.count() == positions.size and mask.words() == words
}

// Expects that every way of reading the mask gives these answers, even one position at a time.
pub fn expect_mask(mask: Mask, expected: [Bool]) {
  var positions = List<Int>()
  for position, is_set in expected {
    expect mask.get(position) == is_set
    if is_set { positions.push(position) }
  }

  expect mask.get(expected.size) is none and mask.get(-1) is none
  expect_positions(mask, expected.size, positions)
}

// Expects that exactly the positions with none are marked, and that the others have these values.
pub fn expect_partial(answer: Partial, expected: [i128?]) {
  expect_mask(answer.undefined, expected.map(value => value is none))
  expect_values(answer.or_else(77), expected.map(value => value else 77))
  for position, value in expected { expect answer.get(position) == value }
}
