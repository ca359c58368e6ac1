// Division and square roots, which may have no answer at some positions.

part of bitplanes

// An array in which the `undefined` positions have no value. To go on computing with it, say what
// should happen to those, with `or_else` or `complete`.
pub type Partial { pub readonly undefined: Mask, values: Planes }
  claim @undefined.size() == @values.size()
  claim every position in 0..@values.size() {
    if @undefined.has(position) { @values.at(position) == @values.range.low }
  }

// The value at a position that isn't undefined, for claims. It's what `get` returns.
pub spec fn Partial.at(self, position: Int) -> Int { @values.at(position) }

pub spec fn Partial.range(self) -> Range { @values.range }

// The bundle has the values' bits, and then the mark.
fn Partial.of(range: Range, marked: Bundle) -> Partial {
  proved require marked.wires.size == range.plane_count() + 1
  proved require every position in 0..marked.size {
    value = value_under_mark(range, marked, position)
    if mark_at(marked, position) { value == range.low } else { value <= range.high }
  }

  claim result.range() == range
    and result.undefined.marks(marked.size, position => mark_at(marked, position))
  claim every position in 0..marked.size {
    result.at(position) == value_under_mark(range, marked, position)
  }

  bundle = marked.stored()
  width = range.plane_count()
  prove every position in 0..marked.size {
    mark_at(bundle, position) == mark_at(marked, position)
      and bundle.state_at(position).number(bundle.wires[..width])
        == marked.state_at(position).number(marked.wires[..width])
  }

  Partial {
    undefined: Mask.of(bundle.with_wires([bundle.wires[width]])),
    values: Planes.of(range, bundle.with_wires(bundle.wires[..width])),
  }
}

spec fn mark_at(marked: Bundle, position: Int) -> Bool {
  marked.wires.last() is some(mark) and marked.state_at(position).is_on(mark)
}

spec fn value_under_mark(range: Range, marked: Bundle, position: Int) -> Int {
  range.value_of(marked.state_at(position).number(marked.wires[..max(marked.wires.size - 1, 0)]))
}

// The bits and then the mark. An undefined position gets the range's low end, whatever it had.
fn with_mark(edit circuit: Circuit, range: Range, bits: [Wire], is_undefined: Wire) -> List<Wire> {
  claim circuit.extends(old circuit)
    and result.size == bits.size + 1
    and result[bits.size] == is_undefined
  claim every s: State {
    if circuit.allows(s) {
      s.number(result[..bits.size])
        == if s.is_on(is_undefined) { low_bits(range.low, bits.size) } else { s.number(bits) }
    }
  }

  var wires = copy bits
  numbers.replace_where(
    edit circuit,
    is_undefined,
    edit wires,
    numbers.constant(range.low, bits.size),
  )
  wires.push(is_undefined)
  wires
}

// One value, or none if it's undefined or there's no such position.
pub fn Partial.get(self, position: Int) -> i128? {
  claim (result is not none) == (0 <= position < @undefined.size() and not @undefined.has(position))
  claim if result is some(value) { value == @at(position) }

  if try @undefined.get(position) { none } else { @values.get(position) }
}

// The values, with the fallback at each undefined position.
pub fn Partial.or_else(self, fallback: Int) -> Planes fails Error {
  claim succeeds == (Range.only(fallback).union(@range()) succeeds)
  claim if fails { fails :too_wide }
  claim if succeeds {
    result.size() == @undefined.size() and result.range == Range.only(fallback).union(@range())
  }

  claim if succeeds {
    every position in 0..result.size() {
      result.at(position) == if @undefined.has(position) { fallback } else { @at(position) }
    }
  }

  if fallback == @values.range.low { return @values }
  @undefined.select(Planes.filled(@values.size(), fallback), @values)
}

// The values, if none is undefined. Otherwise it fails with the first position that is.
pub fn Partial.complete(self) -> Planes fails Error {
  claim succeeds == every position in 0..@undefined.size() { not @undefined.has(position) }
  claim if succeeds {
    result.size() == @undefined.size() and result.range == @range()
  }

  claim if succeeds {
    every position in 0..result.size() { result.at(position) == @at(position) }
  }

  claim if fails {
    fails :undefined_at(first)
      and @undefined.has(first)
      and every position in 0..first { not @undefined.has(position) }
  }

  if @undefined.first() is some(position) { fail :undefined_at(position) }
  @values
}

// Rounds toward zero, as `/` does. A position is undefined if its divisor is zero.
pub fn Planes.divided_by(self, divisor: Planes) -> Partial fails Error {
  claim succeeds == (@size() == divisor.size() and @range.divided_by(divisor.range) succeeds)
  claim if @size() != divisor.size() { fails :sizes_differ(_, _) } else if fails { fails :too_wide }
  claim if succeeds { result.range() == @range.divided_by(divisor.range) }
  claim if succeeds {
    result.undefined.marks(@size(), position => divisor.at(position) == 0)
  }

  claim if succeeds {
    every position in 0..@size() {
      divisor.at(position) == 0 or result.at(position) == @at(position) / divisor.at(position)
    }
  }

  _ = common_size(@size(), divisor.size())
  divide(self, divisor, :quotient, @range.divided_by(divisor.range))
}

// Has the sign of the dividend, as `%` does. A position is undefined if its divisor is zero.
pub fn Planes.remainder(self, divisor: Planes) -> Partial fails Error {
  claim succeeds == (@size() == divisor.size())
  claim if fails { fails :sizes_differ(_, _) }
  claim if succeeds { result.range() == @range.remainder(divisor.range) }
  claim if succeeds {
    result.undefined.marks(@size(), position => divisor.at(position) == 0)
  }

  claim if succeeds {
    every position in 0..@size() {
      divisor.at(position) == 0 or result.at(position) == @at(position) % divisor.at(position)
    }
  }

  _ = common_size(@size(), divisor.size())
  divide(self, divisor, :remainder, @range.remainder(divisor.range))
}

spec fn has_answers(range: Range, a: Range, b: Range, wanted: quotients.Wanted) -> Bool {
  match wanted {
    :quotient => a.divided_by(b) returns answers and answers == range
    :remainder => a.remainder(b) == range
  }
}

proof fn has_answer(range: Range, a: Range, b: Range, wanted: quotients.Wanted, x: i128, y: i128) {
  require has_answers(range, a, b, wanted), a.has(x), b.has(y), y != 0
  claim range.low <= wanted.of(x, y) <= range.high
}

fn divide(a: Planes, b: Planes, wanted: quotients.Wanted, range: Range) -> Partial {
  proved require a.size() == b.size() and has_answers(range, a.range, b.range, wanted)
  claim result.range() == range
    and result.undefined.marks(a.size(), position => b.at(position) == 0)
  claim every position in 0..a.size() {
    b.at(position) == 0 or result.at(position) == wanted.of(a.at(position), b.at(position))
  }

  prove every position in 0..a.size() {
    b.at(position) == 0 or range.low <= wanted.of(a.at(position), b.at(position)) <= range.high
  } by {
    has_answer(range, a.range, b.range, wanted, i128(a.at(position)), i128(b.at(position)))
  }

  Partial.of(range, through_both(a, b, (edit circuit, x, y) => {
    is_by_zero = numbers.is_equal(edit circuit, y, Number.only(0))
    bits = quotients.divide(edit circuit, x, y, wanted, range.plane_count())
    with_mark(edit circuit, range, bits, is_by_zero)
  }))
}

// Rounds down. A position is undefined if its value is negative.
pub fn Planes.square_root(self) -> Partial {
  claim result.range() == @range.square_root()
  claim result.undefined.marks(@size(), position => @at(position) < 0)
  claim every position in 0..@size() {
    @at(position) < 0 or ranges.is_root(result.at(position), @at(position))
  } by {
    prove @at(position) < 0 or result.at(position) == ranges.root_of(@at(position))
  }

  range = @range.square_root()
  prove every position in 0..@size() { range.low <= ranges.root_of(@at(position)) <= range.high }

  Partial.of(range, @through((edit circuit, number) => {
    is_negative = numbers.is_less(edit circuit, number, Number.only(0))
    bits = quotients.square_root(edit circuit, number, range.plane_count())
    with_mark(edit circuit, range, bits, is_negative)
  }))
}
