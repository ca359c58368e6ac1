// Circuits of logic gates. A circuit says what happens at one position of an array, and is later
// run on all the positions at once, so no gate can mix one position with another.
//
// A gate whose answer is plain from its operands is never made. That's why constants, shifts and
// planes of zeros cost little or nothing.

part specs/states

import ../specs/binary { low_bits }

// One of a gate's outputs. Gate g has the signal 2g, and an adder's carry is 2g + 1.
pub type Signal = Size

// A signal, or its opposite.
pub data Wire { code: Size }

pub const off = Wire { code: 0 }
pub const on = Wire { code: 1 }

pub fn Wire.of(is_on: Bool) -> Wire {
  if is_on { on } else { off }
}

pub fn Wire.signal(self) -> Signal {
  claim @code == 2 * result + Int(@is_inverted())

  @code >> 1
}

pub fn Wire.gate(self) -> Size {
  claim result == @signal() / 2

  @code >> 2
}

pub fn Wire.is_constant(self) -> Bool { @gate() == 0 }

pub fn Wire.is_carry(self) -> Bool {
  claim result == (@signal() % 2 == 1)

  (@code & 2) != 0
}

pub fn Wire.is_inverted(self) -> Bool { (@code & 1) != 0 }

pub fn Wire.inverted(self) -> Wire { @inverted_if(true) }

pub fn Wire.upright(self) -> Wire { @inverted_if(@is_inverted()) }

pub fn Wire.inverted_if(self, condition: Bool) -> Wire {
  claim result.signal() == @signal() and result.is_inverted() == (@is_inverted() != condition)

  Wire { code: @code ^ Int(condition) }
}

// What a gate does with its operands a, b, c and d.
pub type Kind =
  // The signal behind `off` and `on`, which is every circuit's first gate.
  | zero
  // The plane that has this number.
  | input(Size)
  // a and b.
  | both
  // b where a is on, and c elsewhere. Only c may be inverted.
  | choice
  // The two bits of a + b + c.
  | adder
  // The two bits of a + b + c * d. None of them is inverted.
  | product_adder

// The operands come from earlier gates, and any that aren't needed are `off`.
pub data Gate { kind: Kind, operands: [Wire; 4] = [off; 4] }

// Whether only those operands are inverted that its kind allows.
pub spec fn Gate.is_well_formed(self) -> Bool {
  [a, b, c, d] = @operands
  match @kind {
    :choice => not (a.is_inverted() or b.is_inverted())
    :product_adder => not (a.is_inverted() or b.is_inverted() or c.is_inverted() or d.is_inverted())
    else => true
  }
}

fn Gate.reads_before(self, number: Size) -> Bool {
  [a, b, c, d] = @operands
  a.gate() < number and b.gate() < number and c.gate() < number and d.gate() < number
}

inline fn Gate.map_operands<R: Plain>(self, f: fn(Wire) -> R) -> [R; 4] {
  [f(@operands[0]), f(@operands[1]), f(@operands[2]), f(@operands[3])]
}

pub type Circuit {
  pub readonly gates: List<Gate>,
  // The first few gates, which are only added to this when one is looked for.
  index: Map<Gate, Size> = Map(),
  indexed_count: Size = 0,
}
  claim @gates.size > 0 and @gates[0] == Gate { kind: :zero }
  claim every number, gate in @gates { number == 0 or gate.reads_before(number) }
  claim every gate in @gates { gate.is_well_formed() }
  claim every gate, number in @index { @gates.get(number) == gate }

pub fn Circuit.new() -> Circuit { Circuit { gates: [Gate { kind: :zero }] } }

fn Circuit.push(edit self, gate: Gate) -> Wire {
  require gate.reads_before(@gates.size)
  proved require gate.is_well_formed()
  claim @gates == old @gates + [gate] and result.code == 4 * old @gates.size
  claim @extends(old self)
  claim every s: State {
    if @allows(s) { s.obeys(result.gate(), gate) }
  }

  @gates.push(gate)
  output_of(@gates.size - 1)
}

fn output_of(gate: Size) -> Wire { Wire { code: gate * 4 } }

pub fn carry_of(adder: Size) -> Wire { Wire { code: adder * 4 + 2 } }

fn with_carry(sum: Wire) -> (Wire, Wire) { (sum, carry_of(sum.gate())) }

pub fn Circuit.input(edit self, number: Size) -> Wire {
  claim @extends(old self)
  claim every s: State {
    if @allows(s) {
      s.is_on(result) == s.input(number) and s.output(result.gate()) == s.bit(result)
    }
  }

  @push(Gate { kind: :input(number) })
}

// The number of the input that a wire comes straight from, if it does.
pub inline fn Circuit.input_of(self, wire: Wire) -> Size? {
  claim every s: State {
    if @allows(s) and result is some(number) {
      s.signal(wire.signal()) == s.input(number) and s.output(wire.gate()) == Int(s.input(number))
    }
  }

  :input(number) = @gates[wire.gate()].kind else return none
  if wire.is_carry() { none } else { number }
}

pub fn Circuit.both(edit self, a: Wire, b: Wire) -> Wire {
  claim @extends(old self)
  claim every s: State {
    if @allows(s) { s.is_on(result) == (s.is_on(a) and s.is_on(b)) }
  }

  if a == off or b == off or a == b.inverted() { return off }
  if a == on or a == b { return b }
  if b == on { return a }
  @push(Gate { kind: :both, operands: [a, b, off, off] })
}

pub fn Circuit.either(edit self, a: Wire, b: Wire) -> Wire {
  claim @extends(old self)
  claim every s: State {
    if @allows(s) { s.is_on(result) == (s.is_on(a) or s.is_on(b)) }
  }

  @both(a.inverted(), b.inverted()).inverted()
}

pub fn Circuit.differ(edit self, a: Wire, b: Wire) -> Wire {
  claim @extends(old self)
  claim every s: State {
    if @allows(s) { s.is_on(result) == (s.is_on(a) != s.is_on(b)) }
  }

  @add_bits(a, b, off).0
}

pub fn Circuit.choose(edit self, selector: Wire, if_on: Wire, if_off: Wire) -> Wire {
  claim @extends(old self)
  claim every s: State {
    if @allows(s) {
      s.is_on(result) == if s.is_on(selector) { s.is_on(if_on) } else { s.is_on(if_off) }
    }
  }

  if selector == on { return if_on }
  if selector == off or if_on == if_off { return if_off }
  if if_on == off { return @both(selector.inverted(), if_off) }
  if if_on == on { return @either(selector, if_off) }
  if if_off == off { return @both(selector, if_on) }
  if if_off == on { return @either(selector.inverted(), if_on) }

  (b, c) = if selector.is_inverted() { (if_off, if_on) } else { (if_on, if_off) }
  flips = b.is_inverted()
  operands = [selector.upright(), b.upright(), c.inverted_if(flips), off]
  @push(Gate { kind: :choice, operands }).inverted_if(flips)
}

// The sum and the carry of three bits.
pub fn Circuit.add_bits(edit self, a: Wire, b: Wire, c: Wire) -> (Wire, Wire) {
  claim @extends(old self)
  claim every s: State {
    if @allows(s) {
      s.bit(result.0) + 2 * s.bit(result.1) == s.bit(a) + s.bit(b) + s.bit(c)
    }
  }

  if a.signal() == b.signal() { return add_to_pair(a, b, c) }
  if a.signal() == c.signal() { return add_to_pair(a, c, b) }
  if b.signal() == c.signal() { return add_to_pair(b, c, a) }
  with_carry(@push(Gate { kind: :adder, operands: [a, b, c, off] }))
}

// Two equal bits add up to two or to nothing, and two opposite bits add up to one.
fn add_to_pair(a: Wire, b: Wire, other: Wire) -> (Wire, Wire) {
  if a == b { (other, a) } else { (other.inverted(), other) }
}

// The sum and the carry of a + b + c * d.
pub fn Circuit.add_product(edit self, a: Wire, b: Wire, c: Wire, d: Wire) -> (Wire, Wire) {
  claim @extends(old self)
  claim every s: State {
    if @allows(s) {
      s.bit(result.0) + 2 * s.bit(result.1) == s.bit(a) + s.bit(b) + Int(s.is_on(c) and s.is_on(d))
    }
  }

  operands = [a, b, c, d]
  if operands.any(wire => wire.is_constant() or wire.is_inverted()) {
    product = @both(c, d)
    return @add_bits(a, b, product)
  }

  with_carry(@push(Gate { kind: :product_adder, operands }))
}

// How many times each signal is read, by the outputs and by the gates that they depend on.
pub fn Circuit.reader_counts(self, outputs: [Wire]) -> List<Size> {
  claim result.size == 2 * @gates.size
  claim every wire in outputs { wire.is_counted(result) }
  claim every number, gate in @gates {
    if number > 0 and is_read(result, number) { gate.is_counted(result) }
  }

  var counts = List<Size>.filled(2 * @gates.size, 0)
  count_reads(edit counts, outputs)
  for number, gate in reverse @gates {
    invariant every done in max(number, 1)..@gates.size {
      if is_read(counts, done) { @gates[done].is_counted(counts) }
    }

    if is_read(counts, number) { count_reads(edit counts, gate.operands) }
  }

  counts
}

inline fn count_reads(edit counts: [Size], wires: [Wire]) {
  claim every wire in wires { wire.is_counted(counts) }
  claim every signal, count in counts { count >= (old counts)[signal] }
  claim every signal, count in counts {
    count == (old counts)[signal] or any wire in wires { wire.signal() == signal }
  }

  for wire in wires { counts[wire.signal()] += 1 }
}

pub spec fn Wire.is_counted(self, counts: [Size]) -> Bool {
  @signal() < counts.size and counts[@signal()] > 0
}

pub spec fn Gate.is_counted(self, counts: [Size]) -> Bool {
  [a, b, c, d] = @operands
  a.is_counted(counts) and b.is_counted(counts) and c.is_counted(counts) and d.is_counted(counts)
}

pub fn is_read(reader_counts: [Size], gate: Size) -> Bool {
  reader_counts[2 * gate] > 0 or reader_counts[2 * gate + 1] > 0
}

// Copies a gate of another circuit, given the copies of the gates before it. It isn't made again if
// it's among the first `old_count` gates of this one.
internal fn Circuit.copy_gate(edit self, gate: Gate, copies: [Wire], old_count: Size) -> Wire {
  proved require gate.is_well_formed() and gate.kind is not :input(_)
  claim @extends(old self)
  claim every s: State, source: State {
    if @allows(s) and gate.has_copies(s, source, copies) {
      s.output(result.gate()) == source.answer(gate)
    }
  }

  moved = gate.moved(copies)

  // Hashing is slow, and a gate can only be here already if all its operands were.
  if moved.reads_before(old_count) and @find(moved) is some(number) { return output_of(number) }

  @push(moved)
}

fn Circuit.find(edit self, gate: Gate) -> Size? {
  claim @gates == old @gates and @extends(old self)
  claim if result is some(number) { @gates.get(number) == gate }

  for number in @indexed_count..@gates.size { @index[@gates[number]] = number }
  @indexed_count = @gates.size
  @index.get(gate)
}

inline fn Gate.moved(self, copies: [Wire]) -> Gate {
  proved require @kind is not :input(_)
  claim result.is_well_formed() == @is_well_formed()
  claim every s: State, source: State {
    if @has_copies(s, source, copies) { s.answer(result) == source.answer(self) }
  }

  Gate { ..self, operands: @map_operands(wire => wire.moved(copies)) }
}

// The same output of its gate's copy.
pub fn Wire.moved(self, copies: [Wire]) -> Wire {
  claim result.is_inverted() == @is_inverted()
  claim every s: State, source: State {
    if @has_copy(s, source, copies) { s.is_on(result) == source.is_on(self) }
  }

  Wire { code: 4 * copies[@gate()].gate() + @code % 4 }
}

// Works out the wires at a single position, given each input's bit there.
pub fn Circuit.evaluate(self, wires: [Wire], input_bit: fn(Size) -> Bool) -> List<Bool> {
  claim result.size == wires.size
  claim every s: State {
    if @allows(s) and @is_fed(s, input_bit) {
      every at, wire in wires { result[at] == s.is_on(wire) }
    }
  }

  var signals = List.filled(2 * @gates.size, false)
  for number, gate in @gates {
    invariant every s: State {
      if @allows(s) and @is_fed(s, input_bit) {
        every done in 0..2 * number { signals[done] == s.signal(done) }
      }
    }

    [a, b, c, d] = gate.map_operands(wire => signals[wire.signal()] != wire.is_inverted())
    value = match gate.kind {
      :zero => 0
      :input(input) => Int(input_bit(input))
      :both => Int(a & b)
      :choice => Int(if a { b } else { c })
      :adder => Int(a) + Int(b) + Int(c)
      :product_adder => Int(a) + Int(b) + Int(c & d)
    }

    signals[2 * number] = value % 2 == 1
    signals[2 * number + 1] = value >= 2
  }

  wires.map(wire => signals[wire.signal()] != wire.is_inverted())
}
