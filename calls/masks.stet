// Masks, and the calls that read them, combine them and select by them.

part of bitplanes

// A yes or a no for each position.
pub type Mask { bits: Frozen<Bundle> } where bits.wires.size == 1
  claim @bits.planes.size <= 2

// Whether a position is set, for claims. It's what `get` returns.
pub spec fn Mask.has(self, position: Int) -> Bool {
  0 <= position < @size() and @bits.number(position) == 1
}

// Whether it has this many positions, and just those that pass the test are set.
pub spec fn Mask.marks(self, size: Int, passes: fn(Int) -> Bool) -> Bool {
  @size() == size and every position in 0..size { @has(position) == passes(position) }
}

fn Mask.of(bits: Bundle) -> Mask {
  proved require bits.wires.size == 1
  claim result.marks(bits.size, position => bits.state_at(position).is_on(bits.wires[0]))

  // The spare plane lets a pair of masks be joined for free.
  Mask { bits: Frozen.of(bits.settled(spare_planes: 1)) }
}

// This mask as a wire in the draft's circuit.
fn Mask.wire_in(self, edit draft: Draft) -> Wire {
  claim draft.extends(old draft) and draft.size == @size()
  claim every position: Size, s: State {
    if position < @size() and draft.is_at(position, s) { s.is_on(result) == @has(position) }
  }

  draft.include(@bits.value)[0]
}

pub fn Mask.size(self) -> Size { @bits.size }

// Whether a position is set, or none if there's no such position.
pub fn Mask.get(self, position: Int) -> Bool? {
  claim result == if 0 <= position < @size() { some(@has(position)) } else { none }

  if 0 <= position < @size() { @bits.number_at(position) == 1 } else { none }
}

// How many positions are set.
pub fn Mask.count(self) -> Int {
  claim result == range_list(0, @size()).count(position => @has(position))

  prove every position in 0..@size() {
    @has(position) == @bits.state_at(position).is_on(@bits.wires[0])
  }

  @bits.counts()[0]
}

// Position p is bit p % 64 of word p / 64. The bits past the last position are clear.
pub fn Mask.words(self) -> List<u64> {
  claim result.size == @size().ceil_div(64)
  claim every position in 0..64 * result.size {
    has_bit(result[position / 64], position % 64) == @has(position)
  }

  words.all(@bits.value)
}

// The first position that's set.
pub fn Mask.first(self) -> Int? {
  claim if result is some(first) { @has(first) }
  claim every position in 0..(result else @size()) { not @has(position) }

  if @count() == 0 { none } else { words.first_set(@bits.value) }
}

// The positions that are set, in order.
pub fn Mask.positions(self) -> List<Int> {
  claim result == range_list(0, @size()).filter(position => @has(position))

  if @count() == 0 { [] } else { words.all_set(@bits.value) }
}

pub fn Mask.inverted(self) -> Mask {
  claim result.marks(@size(), position => not @has(position))

  Mask.of(@bits.with_wires([@bits.wires[0].inverted()]))
}

pub fn Mask.intersection(self, other: Mask) -> Mask fails Error {
  claim succeeds == (@size() == other.size())
  claim if fails { fails :sizes_differ(_, _) }
  claim if succeeds {
    result.marks(@size(), position => @has(position) and other.has(position))
  }

  join(self, other, (edit circuit, a, b) => circuit.both(a, b))
}

pub fn Mask.union(self, other: Mask) -> Mask fails Error {
  claim succeeds == (@size() == other.size())
  claim if fails { fails :sizes_differ(_, _) }
  claim if succeeds {
    result.marks(@size(), position => @has(position) or other.has(position))
  }

  join(self, other, (edit circuit, a, b) => circuit.either(a, b))
}

inline fn join(a: Mask, b: Mask, gate: fn(edit Circuit, Wire, Wire) -> Wire) -> Mask fails Error {
  var draft = Draft.new(common_size(a.size(), b.size()))
  x = a.wire_in(edit draft)
  y = b.wire_in(edit draft)
  wire = gate(edit draft.circuit, x, y)
  Mask.of(draft.finished([wire]))
}

// An array with 1 where the mask is set and 0 elsewhere. If the mask keeps only one plane, they
// share it.
pub fn Mask.to_planes(self) -> Planes {
  claim result.size() == @size() and result.range == Range.unsigned(1)
  claim every position in 0..@size() { result.at(position) == Int(@has(position)) }

  bits = if @bits.planes.size <= 1 { @bits } else { Frozen.of(@bits.stored()) }
  Planes { range: Range.unsigned(1), bits }
}

// Takes each position from one array or the other. The range covers both of theirs.
pub fn Mask.select(self, if_set: Planes, if_clear: Planes) -> Planes fails Error {
  claim succeeds
    == (@size() == if_set.size()
      and @size() == if_clear.size()
      and if_set.range.union(if_clear.range) succeeds)
  claim if @size() != if_set.size() or @size() != if_clear.size() {
    fails :sizes_differ(_, _)
  } else if fails {
    fails :too_wide
  }

  claim if succeeds {
    result.size() == @size() and result.range == if_set.range.union(if_clear.range)
  }

  claim if succeeds {
    every position in 0..@size() {
      result.at(position)
        == if @has(position) { if_set.at(position) } else { if_clear.at(position) }
    }
  }

  size = common_size(@size(), common_size(if_set.size(), if_clear.size()))
  range = if_set.range.union(if_clear.range)

  var draft = Draft.new(size)
  selector = @wire_in(edit draft)
  a = if_set.number_in(edit draft)
  b = if_clear.number_in(edit draft)
  wires = numbers.select(edit draft.circuit, selector, a, b, range.plane_count())
  bits = draft.finished(wires)
  proof has_values(range, bits, position => if @has(position) {
    if_set.at(position)
  } else {
    if_clear.at(position)
  })

  Planes.of(range, bits)
}
