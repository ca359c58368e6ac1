import bitplanes { Axis, Error, Grid, Offset, Planes, Range, Term }

import ./helpers/samples { expect_values, mask_of, packed }

fn message<R>(call: fn() -> R fails Error) -> Text {
  _ = call() catch error { return "{error}" }
  "accepted"
}

test "rounding by zero blames the divisor, and ordinary division blames the position" {
  array = packed([5, 6])
  expect message(() => array.divided_to_nearest(0)) == "the divisor is zero"
  expect_values(packed([]).divided_to_nearest(0), [])

  quotient = array.divided_by(packed([0, 2]))
  expect quotient.undefined.positions() == [0]
  expect message(() => quotient.complete()) == "position 0 has no value"
}

test "a stencil with no terms says so, unless its grid doesn't fit" {
  array = packed([5, 6])
  expect message(() => array.stencil(Grid { x: Axis(2, :wrap) }, []))
    == "a stencil needs at least one term"
  expect message(() => array.stencil(Grid { x: Axis(3, :wrap) }, []))
    == "the grid's lengths don't multiply to 2 positions"
  expect message(() => Planes.sum([])) == "a sum needs at least one array"
}

test "a refusal gives the sizes or the length that caused it" {
  expect message(() => packed([5, 6]).plus(packed([1, 2, 3])))
    == "the operands have 2 and 3 positions"
  expect message(() => packed([0, 1 << 32]).squared()) == "the range doesn't fit in 64 bits"
  expect message(() => Range(3, 2)) == "the range's low end is above its high end"

  grid = Grid { x: Axis(-1, :wrap), y: Axis(-2, :wrap) }
  expect message(() => packed([5, 6]).neighbors(grid, Offset(1)))
    == "an axis can't have the length -2"
}

test "a selection compares its arrays' sizes first, and sizes come before a range" {
  mask = mask_of(2, [0])
  expect message(() => mask.select(packed([1, 2, 3]), packed([1, 2, 3, 4])))
    == "the operands have 3 and 4 positions"

  most = u64.max_value()
  expect message(() => packed([most, 0]).plus(packed([most, 0, 1])))
    == "the operands have 2 and 3 positions"
}

type Even = Int where it % 2 == 0
type Month = u8 where 1 <= it <= 12

test "unpacking names an extreme that doesn't fit, or else the first value in a gap" {
  expect message(() => packed([4, 7, 3, 2, 10]).to_list<Even>()) == "7 is out of range"
  expect message(() => packed([4, 7, 3, 2, 11]).to_list<Even>()) == "11 is out of range"
  expect packed([4, 8, 2]).with_range(Range(1, 9)).to_list<Even>() == [4, 8, 2]
}

test "if both extremes are out of range, the least is named" {
  expect message(() => packed([50, 0, 99]).with_range(Range(10, 60))) == "0 is out of range"
  expect message(() => packed([13, 5, 0]).to_list<Month>()) == "0 is out of range"
}

type Call = plus | compare | sum | quotient | root | rounded | neighbors | stencil | ranged | bytes

type Tiny = Int where -2 <= it <= 2
type Count = Int where 0 <= it <= 2

// The values are few and small, so that every mistake is likely. None makes a range too wide.
data Arguments { xs: List<Tiny>, ys: List<Tiny>, number: Tiny, count: Count }

fn make_call(call: Call, given: Arguments) fails Error {
  (a, b, grid) =
    (Planes.pack(given.xs), Planes.pack(given.ys), Grid { x: Axis(given.number, :wall) })
  match call {
    :plus => _ = a.plus(b)
    :compare => _ = a.less_than(b)
    :sum => _ = Planes.sum([a, b][..given.count])
    :quotient => _ = a.divided_by(b).complete()
    :root => _ = a.square_root().complete()
    :rounded => _ = a.divided_to_nearest(given.number)
    :neighbors => _ = a.neighbors(grid, Offset(1))
    :stencil => _ = a.stencil(grid, List.filled(given.count, Term(Offset(1), 1)))
    :ranged => _ = a.with_range(Range(0, given.number))
    :bytes => _ = a.to_list<u8>()
  }
}

// Whether what the error says is so, which goes by its words and not by who gives it.
fn is_true(error: Error, call: Call, given: Arguments) -> Bool {
  Arguments { xs, ys, number, count } = given
  match error {
    :too_wide => false
    :empty_range => call is :ranged and number < 0
    :out_of_range(value) =>
      xs.any(x => x == value) and (value < 0 or (call is :ranged and value > number))
    :sizes_differ(a, b) => a != b and (a, b) == (xs.size, ys.size)
    :no_addends => call is :sum and count == 0
    :undefined_at(at) => (call is :quotient and ys[at] == 0) or (call is :root and xs[at] < 0)
    :negative_length(length) => length == number and length < 0
    :grid_differs(size) => size == xs.size and size != number
    :zero_divisor => call is :rounded and number == 0
    :no_terms => call is :stencil and count == 0
  }
}

test "whatever is refused, its error is true" (xs: [Tiny; 2], ys: [Tiny; 2], sizes: [Count; 2]) {
  for number in -2..=2 {
    for count in 0..=2 {
      given = Arguments { xs: xs[..sizes[0]], ys: ys[..sizes[1]], number, count }
      for call in Call.all {
        make_call(call, given) catch error { expect is_true(error, call, given) }
      }
    }
  }
}
