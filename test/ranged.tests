import bitplanes { Integer, Planes, Range }

import ./helpers/samples { Sample, edge_sizes, expect_round_trip, packed }

type Cell = Int where 0 <= it <= 31
type Dim = Cell where it < 8
type Month = u8 where 1 <= it <= 12
type Debt = i16 where it < 0
type Huge = u64 where it >= 1 << 63
type Odd = i32 where it % 2 != 0
type Nonzero = Int where it != 0
type Day = distinct i32

test "a list of a ranged type is packed, and comes back in that type" {
  cells: List<Cell> = [20, 7, 31]
  array = Planes.pack(cells)
  expect array.range == Range(7, 31) and array.total() == 58
  expect array.to_list<Cell>() == cells
}

test "so is a list of sizes" {
  sizes: List<Size> = [20, 7, 31]
  array = Planes.pack(sizes)
  expect array.range == Range(7, 31) and array.total() == 58
  expect array.to_list<Size>() == sizes
}

test "any list comes back, even if its type has no zero, or has gaps" (
  cells: List<Cell>,
  dims: List<Dim>,
  months: List<Month>,
  debts: List<Debt>,
  huge: List<Huge>,
  odds: List<Odd>,
  nonzero: List<Nonzero>,
  days: List<Day>,
  sizes: List<Size>,
) {
  expect_round_trip(cells)
  expect_round_trip(dims)
  expect_round_trip(months)
  expect_round_trip(debts)
  expect_round_trip(huge)
  expect_round_trip(odds)
  expect_round_trip(nonzero)
  expect_round_trip(days)
  expect_round_trip(sizes)
}

// It's tried with all the values and with just those that fit, whatever the tracked range allows.
fn expect_unpacking<T: Integer>(all: [i128], fits: fn(i128) -> Bool) {
  loose = packed(all).range
  for values in [copy all, all.filter(fits)] {
    for array in [packed(values), packed(values).with_range(loose)] {
      unpacked = array.to_list<T>() catch :out_of_range(value) {
        expect values.has(value) and not fits(value)
        continue
      }

      expect values.all(fits) and unpacked.map(value => value.widen()) == values
    }
  }
}

test "unpacking fails only on a value that doesn't fit" (sample: Sample, size: u8) {
  values = sample.values(size)
  expect_unpacking<Cell>(values, x => 0 <= x <= 31)
  expect_unpacking<Dim>(values, x => 0 <= x <= 7)
  expect_unpacking<Month>(values, x => 1 <= x <= 12)
  expect_unpacking<Debt>(values, x => -32_768 <= x <= -1)
  expect_unpacking<Huge>(values, x => x >= 1 << 63)
  expect_unpacking<Odd>(values, x => x.abs() < 1 << 31 and x % 2 != 0)
  expect_unpacking<Nonzero>(values, x => x != 0 and x < 1 << 63)
  expect_unpacking<Day>(values, x => -(1 << 31) <= x < 1 << 31)
  expect_unpacking<Size>(values, x => 0 <= x <= 1 << 56)
}

test "a type with no zero comes back at any size" {
  size = each(edge_sizes)
  expect_round_trip(List<Month>.filled_by(size, at => u8(1 + at % 12)))
}

test "one value in a gap is found in any batch" {
  size = (1 << 17) + 70
  var values = List.filled_by(size, at => 2 * at - 99)
  expect Planes.pack(values).to_list<Odd>().map(odd => Int(odd)) == values

  values[each(1, 4096, 1 << 16, size - 2)] = 0
  expect Planes.pack(values).to_list<Odd>() fails :out_of_range(0)
}

test "the largest constant is refused at once" {
  expect Planes.filled(1 << 56, 32).to_list<Cell>() fails :out_of_range(32)
}
