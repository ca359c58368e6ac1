import bitplanes { Axis, Error, Grid, Offset, Planes, Range, Term }

import ./samples { expect_values, packed }

fn message<R>(call: fn() -> R fails Error) -> Text {
  _ = call() catch error { return "{error}" }
  "accepted"
}

test "rounding by zero blames the divisor, and ordinary division blames the position" {
  array = packed([5, 6])
  expect message(() => array.divided_to_nearest(0)) == "the divisor is zero"
  expect_values(packed([]).divided_to_nearest(0), [])

  quotient = array.divided_by(packed([0, 2]))
  expect quotient.undefined.positions() == [0]
  expect message(() => quotient.complete()) == "position 0 has no value"
}

test "a stencil with no terms says so, unless its grid doesn't fit" {
  array = packed([5, 6])
  expect message(() => array.stencil(Grid { x: Axis(2, :wrap) }, []))
    == "a stencil needs at least one term"
  expect message(() => array.stencil(Grid { x: Axis(3, :wrap) }, []))
    == "the grid's lengths don't multiply to 2 positions"
  expect message(() => Planes.sum([])) == "a sum needs at least one array"
}

type Call = plus | compare | sum | quotient | root | rounded | neighbors | stencil | ranged | bytes

type Tiny = Int where -2 <= it <= 2
type Count = Int where 0 <= it <= 2

// The values are few and small, so that every mistake is likely. None makes a range too wide.
data Arguments { xs: List<Tiny>, ys: List<Tiny>, number: Tiny, count: Count }

fn make_call(call: Call, given: Arguments) fails Error {
  (a, b, grid) =
    (Planes.pack(given.xs), Planes.pack(given.ys), Grid { x: Axis(given.number, :wall) })
  match call {
    :plus => _ = a.plus(b)
    :compare => _ = a.less_than(b)
    :sum => _ = Planes.sum([a, b][..given.count])
    :quotient => _ = a.divided_by(b).complete()
    :root => _ = a.square_root().complete()
    :rounded => _ = a.divided_to_nearest(given.number)
    :neighbors => _ = a.neighbors(grid, Offset(1))
    :stencil => _ = a.stencil(grid, List.filled(given.count, Term(Offset(1), 1)))
    :ranged => _ = a.with_range(Range(0, given.number))
    :bytes => _ = a.to_list<u8>()
  }
}

// Whether what the error says is so, which goes by its words and not by who gives it.
fn is_true(error: Error, call: Call, given: Arguments) -> Bool {
  Arguments { xs, ys, number, count } = given
  match error {
    :too_wide => false
    :empty_range => call is :ranged and number < 0
    :out_of_range(value) =>
      xs.any(x => x == value) and (value < 0 or (call is :ranged and value > number))
    :sizes_differ(a, b) => a != b and (a, b) == (xs.size, ys.size)
    :no_addends => call is :sum and count == 0
    :undefined_at(at) => (call is :quotient and ys[at] == 0) or (call is :root and xs[at] < 0)
    :negative_length(length) => length == number and length < 0
    :grid_differs(size) => size == xs.size and size != number
    :zero_divisor => call is :rounded and number == 0
    :no_terms => call is :stencil and count == 0
  }
}

test "whatever is refused, its error is true" (xs: [Tiny; 2], ys: [Tiny; 2], sizes: [Count; 2]) {
  for number in -2..=2 {
    for count in 0..=2 {
      given = Arguments { xs: xs[..sizes[0]], ys: ys[..sizes[1]], number, count }
      for call in Call.all {
        make_call(call, given) catch error { expect is_true(error, call, given) }
      }
    }
  }
}
