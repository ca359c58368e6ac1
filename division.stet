// The operations that have no answer at some positions.

part of bitplanes

// An array in which the `undefined` positions have no value. To go on computing with it, say what
// should happen to those, with `or_else` or `complete`.
pub type Partial { pub readonly undefined: Mask, values: Planes }

// The bundle has the values' bits, and then the mark.
fn Partial.of(range: Range, marked: Bundle) -> Partial {
  bundle = marked.stored()
  width = range.plane_count()
  Partial {
    undefined: Mask { bits: Frozen.of(bundle.with_wires([bundle.wires[width]])) },
    values: Planes { range, bits: Frozen.of(bundle.with_wires(bundle.wires[..width])) },
  }
}

// The bits and then the mark. An undefined position gets the range's low end, whatever it had.
fn with_mark(edit circuit: Circuit, range: Range, bits: [Wire], is_undefined: Wire) -> List<Wire> {
  low = numbers.constant(range.low, bits.size)
  var wires =
    List.filled_by(bits.size, place => circuit.choose(is_undefined, low[place], bits[place]))
  wires.push(is_undefined)
  wires
}

// One value, or none if it's undefined or there's no such position.
pub fn Partial.get(self, position: Int) -> i128? {
  if try @undefined.get(position) { none } else { @values.get(position) }
}

// The values, with the fallback at each undefined position.
pub fn Partial.or_else(self, fallback: Int) -> Planes fails Error {
  if fallback == @values.range.low { return @values }
  @undefined.select(Planes.filled(@values.size(), fallback), @values)
}

// The values, if none is undefined. Otherwise it fails with the first position that is.
pub fn Partial.complete(self) -> Planes fails Error {
  if @undefined.first() is some(position) { fail :undefined_at(position) }
  @values
}

// Rounds toward zero, as `/` does. A position is undefined if its divisor is zero.
pub fn Planes.divided_by(self, divisor: Planes) -> Partial fails Error {
  _ = common_size(@size(), divisor.size())
  divide(self, divisor, :quotient, @range.divided_by(divisor.range))
}

// Has the sign of the dividend, as `%` does. A position is undefined if its divisor is zero.
pub fn Planes.remainder(self, divisor: Planes) -> Partial fails Error {
  _ = common_size(@size(), divisor.size())
  divide(self, divisor, :remainder, @range.remainder(divisor.range))
}

fn divide(a: Planes, b: Planes, wanted: quotients.Wanted, range: Range) -> Partial {
  Partial.of(range, through_both(a, b, (edit circuit, x, y) => {
    is_by_zero = numbers.is_equal(edit circuit, y, Number.only(0))
    bits = quotients.divide(edit circuit, x, y, wanted, range.plane_count())
    with_mark(edit circuit, range, bits, is_by_zero)
  }))
}

// Rounds down. A position is undefined if its value is negative.
pub fn Planes.square_root(self) -> Partial {
  range = @range.square_root()
  Partial.of(range, @through((edit circuit, number) => {
    is_negative = numbers.is_less(edit circuit, number, Number.only(0))
    bits = quotients.square_root(edit circuit, number, range.plane_count())
    with_mark(edit circuit, range, bits, is_negative)
  }))
}
