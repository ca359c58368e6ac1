import bitplanes { Planes, Range }

import ./helpers/samples {
  Place, Sample, edge_sizes, expect_array, expect_values, fit_one_type, packed,
}

fn check_sum(lists: [List<i128>]) {
  addends = lists.map(values => packed(values))
  ends = [addends.sum(addend => addend.range.low), addends.sum(addend => addend.range.high)]
  if fit_one_type(ends) {
    sum = Planes.sum(addends)
    expect_values(sum, List.filled_by(lists[0].size, at => lists.sum(values => values[at])))
    expect [sum.range.low, sum.range.high] == ends
  } else {
    expect Planes.sum(addends) fails :too_wide
  }
}

test "a sum of any ranges" (first: Sample, rest: List<Sample>) {
  check_sum((rest + [first]).map(sample => sample.values(70)))
}

test "a sum of many narrow addends, over several tiles" {
  count = each(1, 2, 3, 4, 7, 8, 9, 255, 256, 257)
  check_sum(List.filled_by(count, n => {
    Sample { place: :near(-2), bits: (n + 5) % 12, seed: u8(n % 256) }.values(2100)
  }))
}

test "a sum carries all the way to the 64th plane" {
  check_sum(List.filled_by(64, plane => [0, i128(1) << plane].list()))
  check_sum(List.filled(4, [0, 1, (i128(1) << 62) - 1].list()))
}

test "only the whole sum has to fit a word" {
  a = packed([u64.max_value() - 1, u64.max_value()])
  b = packed([Int.min_value(); 2])
  expect_array(Planes.sum([a, a, b, b, b, b]), [-4, -2], Range(-4, -2), 2)
  expect a.plus(a) fails :too_wide
}

test "a thousand bits add up in ten planes" {
  sum = Planes.sum(List.filled(1000, packed([0, 1])))
  expect sum.plane_count() == 10 and sum.to_list<Int>() == [0, 1000]
}

test "arrays that were packed separately keep their own values, however alike they are" {
  a = packed([0, 2047, 5])
  (same, swapped) = (packed([0, 2047, 5]), packed([0, 5, 2047]))
  expect a.equal_to(same).positions() == [0, 1, 2] and a.equal_to(swapped).positions() == [0]
  expect_values(Planes.sum(List.filled_by(100, n => [a, same][n % 2])), [0, 204_700, 500])
  expect_values(Planes.sum(List.filled_by(100, n => [a, swapped][n % 2])), [0, 102_600, 102_600])
}

test "a sum needs addends of one size" {
  expect Planes.sum([]) fails :no_addends
  expect Planes.sum([packed([1]), packed([2]), packed([])]) fails :sizes_differ(1, 0)
}

test "a grand total" (sample: Sample) {
  values = sample.values(200)
  expect packed(values).total() == values.sum()
}

test "a total leaves out what an operation made of the padding" {
  values = Sample { place: each(Place.from_zero, :below_zero), bits: 5 }.values(each(edge_sizes))
  expect packed(values).squared().total() == values.sum(x => x * x)
  expect Planes.filled(values.size, 3).minus(packed(values)).total() == values.sum(x => 3 - x)
}

expect Planes.filled(1 << 56, Int.min_value()).total() == -(i128(1) << 119)
