import bitplanes { Axis, Error, Grid, Planes }

import ./samples { expect_values, packed }

fn message<R>(call: fn() -> R fails Error) -> Text {
  _ = call() catch error { return "{error}" }
  "accepted"
}

test "rounding by zero blames the divisor, and ordinary division blames the position" {
  array = packed([5, 6])
  expect message(() => array.divided_to_nearest(0)) == "the divisor is zero"
  expect_values(packed([]).divided_to_nearest(0), [])

  quotient = array.divided_by(packed([0, 2]))
  expect quotient.undefined.positions() == [0]
  expect message(() => quotient.complete()) == "position 0 has no value"
}

test "a stencil with no terms says so, unless its grid doesn't fit" {
  array = packed([5, 6])
  expect message(() => array.stencil(Grid { x: Axis(2, :wrap) }, []))
    == "a stencil needs at least one term"
  expect message(() => array.stencil(Grid { x: Axis(3, :wrap) }, []))
    == "the grid's lengths don't multiply to 2 positions"
  expect message(() => Planes.sum([])) == "a sum needs at least one array"
}
