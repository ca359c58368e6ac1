// The operations that have no answer at some positions.

part of bitplanes

// An array in which the `undefined` positions have no value. To go on computing with it, say what
// should happen to those, with `or_else` or `complete`.
pub type Partial { pub readonly undefined: Mask, values: Planes }

// Like Planes.build, but the undefined positions get the range's low end, whatever fill writes.
inline fn Partial.build(
  undefined: Mask,
  range: Range,
  fill: pure fn(Size, edit [Row], edit Scratch),
) -> Partial {
  values = Planes.build(undefined.size(), range, (index, edit out, edit scratch) => {
    fill(index, edit out, edit scratch)
    circuits.clear_where(undefined.row(index), edit out)
  })

  Partial { undefined, values }
}

// One value, or none if it's undefined or there's no such position.
pub fn Partial.get(self, position: Int) -> i128? {
  if try @undefined.get(position) { none } else { @values.get(position) }
}

// The values, with the fallback at each undefined position.
pub fn Partial.or_else(self, fallback: Int) -> Planes fails Error {
  if fallback == @values.range.low { return @values }
  @undefined.select(Planes.filled(@values.size(), fallback), @values)
}

// The values, if none is undefined. Otherwise it fails with the first position that is.
pub fn Partial.complete(self) -> Planes fails Error {
  if @undefined.first() is some(position) { fail :undefined_at(position) }
  @values
}

// Rounds toward zero, as `/` does. A position is undefined if its divisor is zero.
pub fn Planes.divided_by(self, divisor: Planes) -> Partial fails Error {
  _ = common_size(@size(), divisor.size())
  divide(self, divisor, :quotient, @range.divided_by(divisor.range))
}

// Has the sign of the dividend, as `%` does. A position is undefined if its divisor is zero.
pub fn Planes.remainder(self, divisor: Planes) -> Partial fails Error {
  _ = common_size(@size(), divisor.size())
  divide(self, divisor, :remainder, @range.remainder(divisor.range))
}

type Wanted = quotient | remainder

fn divide(a: Planes, b: Planes, wanted: Wanted, range: Range) -> Partial fails Error {
  by_zero = b.equal_to(Planes.filled(b.size(), 0))
  least_divisor = u64(max(1, max(b.range.low, -b.range.high)))
  quotient_planes = (a.range.magnitude() / least_divisor).bit_width()
  Partial.build(by_zero, range, (index, edit out, edit scratch) => {
    edit rest = scratch.left[..a.magnitude_planes()]
    edit divisor = scratch.right[..b.magnitude_planes()]
    edit quotient = scratch.work[..quotient_planes]
    a_negative = a.split_sign(index, edit rest)
    negative = rows.differ(a_negative, b.split_sign(index, edit divisor))
    circuits.divide(edit rest, divisor, edit quotient)
    match wanted {
      :quotient => circuits.add_to_constant(-range.low, quotient, negative, edit out)
      :remainder => circuits.add_to_constant(-range.low, rest, a_negative, edit out)
    }
  })
}

// Rounds down. A position is undefined if its value is negative.
pub fn Planes.square_root(self) -> Partial {
  negative = @less_than(Planes.filled(@size(), 0)) catch _ { panic("the sizes are the same") }
  range = @range.square_root()
  planes = u64(max(@range.high, 0)).bit_width()
  Partial.build(negative, range, (index, edit out, edit scratch) => {
    edit rest = scratch.left[..planes]
    edit trial = scratch.work[..planes.ceil_div(2) + 1]
    circuits.add_to_constant(@range.low, @offsets.tile(index), rows.zeros, edit rest)
    circuits.square_root(edit rest, edit trial)
    circuits.add_to_constant(-range.low, trial[1..], rows.zeros, edit out)
  })
}
