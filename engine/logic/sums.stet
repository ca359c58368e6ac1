// Adds many numbers, and resolves their carries only once.
//
// Each column of the sum has room for two bits. When a third arrives, a full adder turns the three
// into one that stays and a carry, which arrives at the next column. Every adder gets rid of one
// bit, so the whole sum costs about one adder for each plane of the addends, however wide it grows.

import ../../specs/binary { low_bits }
import ../gates { Circuit, State, Wire, off }
import ../proofs/wires
import ./numbers { Number }

// A place that's free is `off`.
pub type Sum { running: List<Wire>, waiting: List<Wire>, constant: i128 = 0 }
  claim @waiting.size == @running.size

pub spec fn Sum.width(self) -> Int { @running.size }

spec fn Sum.on_wires(self, s: State) -> Int { s.number(@running) + s.number(@waiting) }

// The lowest bits of the sum so far.
pub spec fn Sum.value(self, s: State) -> Int { low_bits(@on_wires(s) + @constant, @width()) }

pub fn Sum.new(width: Size) -> Sum {
  claim result.width() == width
  claim every s: State { result.value(s) == low_bits(0, width) }

  Sum { running: List.filled(width, off), waiting: List.filled(width, off) }
}

// A sum that starts at an unsigned number, and is as wide.
pub fn Sum.of(take bits: List<Wire>) -> Sum {
  claim result.width() == bits.size
  claim every s: State { result.value(s) == s.number(bits) }

  Sum { waiting: List.filled(bits.size, off), running: bits }
}

// Adds a bit that's worth 2^place.
pub fn Sum.add_bit(edit self, edit circuit: Circuit, bit: Wire, place: Size) {
  claim circuit.extends(old circuit)
    and @width() == (old self).width()
    and @constant == old @constant
  claim every s: State {
    if circuit.allows(s) {
      @value(s) == low_bits((old self).value(s) + s.worth(bit, place), @width())
    }
  } by {
    binary.add_after_cut((old self).on_wires(s) + @constant, s.worth(bit, place), @width())
    binary.ignores_high_bit(@on_wires(s) + @constant, @width(), max(place, @width()))
  }

  var arriving = bit
  for column in place..@running.size {
    invariant circuit.extends(old circuit)
    invariant every s: State {
      if circuit.allows(s) {
        @on_wires(s) + s.worth(arriving, column) == (old self).on_wires(s) + s.worth(bit, place)
      }
    }

    spec before = self
    if arriving == off { return }
    if @running[column] == off {
      swap(edit @running[column], edit arriving)
    } else if @waiting[column] == off {
      swap(edit @waiting[column], edit arriving)
    } else {
      (@running[column], arriving) = circuit.add_bits(@running[column], @waiting[column], arriving)
      @waiting[column] = off
    }

    proof wires.replaced(before.running, @running, column)
    proof wires.replaced(before.waiting, @waiting, column)
  }
}

fn Sum.add_unsigned(edit self, edit circuit: Circuit, bits: [Wire]) {
  claim circuit.extends(old circuit)
    and @width() == (old self).width()
    and @constant == old @constant
  claim every s: State {
    if circuit.allows(s) {
      @value(s) == low_bits((old self).value(s) + s.number(bits), @width())
    }
  }

  prove every s: State { @value(s) == low_bits(@value(s), @width()) }

  for place, bit in bits {
    @add_bit(edit circuit, bit, place)
    prove every s: State {
      if circuit.allows(s) {
        @value(s) == low_bits((old self).value(s) + s.number(bits[..place + 1]), @width())
      }
    } by {
      binary.add_after_cut(
        (old self).value(s) + s.number(bits[..place]),
        s.worth(bit, place),
        @width(),
      )
    }
  }
}

// Adds the number as a constant and a few bits above it, which saves extending its sign.
pub fn Sum.add(edit self, edit circuit: Circuit, number: Number) {
  claim circuit.extends(old circuit) and @width() == (old self).width()
  claim every s: State {
    if circuit.allows(s) and number.is_in_range(s) {
      @value(s) == low_bits((old self).value(s) + number.value(s), @width())
    }
  } by {
    (before, base) = ((old self).on_wires(s) + old @constant, @constant - old @constant)
    binary.add_after_cut(before, number.value(s), @width())
    binary.add_after_cut(before + base, number.value(s) - base, @width())
  }

  (base, bits) = numbers.split_base(edit circuit, number)
  @constant += base
  @add_unsigned(edit circuit, bits)
}

// Adds a constant of any size. Only its lowest bits count, so many of them can't overflow.
pub fn Sum.add_constant(edit self, amount: i128) {
  claim @width() == (old self).width()
  claim every s: State {
    @value(s) == low_bits((old self).value(s) + amount, @width())
  } by {
    binary.add_after_cut(@on_wires(s) + old @constant, amount, @width())
    binary.add_after_cut(amount, @on_wires(s) + old @constant, @width())
  }

  @constant += numbers.lowest(amount, @running.size)
}

// Adds an unsigned number times a weight.
pub fn Sum.add_multiple(edit self, edit circuit: Circuit, bits: [Wire], weight: Int) {
  claim circuit.extends(old circuit) and @width() == (old self).width()
  claim every s: State {
    if circuit.allows(s) {
      @value(s) == low_bits((old self).value(s) + weight * s.number(bits), @width())
    }
  }

  if weight >= 0 {
    @add_copies(edit circuit, bits, weight)
    return
  }

  // Inverting the bits takes the number away from the greatest that they can hold.
  (inverted, greatest) = (bits.map(bit => bit.inverted()), (i128(1) << bits.size) - 1)
  @add_copies(edit circuit, inverted, -i128(weight))
  @add_constant(weight * greatest)
  prove every s: State {
    if circuit.allows(s) {
      @value(s) == low_bits((old self).value(s) + weight * s.number(bits), @width())
    }
  } by {
    wires.opposite(s, bits, inverted)
    pow2_is_shift(bits.size)
    binary.add_after_cut(
      (old self).value(s) - weight * s.number(inverted),
      weight * greatest,
      @width(),
    )
  }
}

// Adds an unsigned number this many times, by shifting it to each bit that's set in the count.
fn Sum.add_copies(edit self, edit circuit: Circuit, bits: [Wire], count: i128) {
  claim circuit.extends(old circuit) and @width() == (old self).width()
  claim every s: State {
    if circuit.allows(s) {
      @value(s) == low_bits((old self).value(s) + count * s.number(bits), @width())
    }
  }

  digit_count = numbers.bit_width(count)
  proof binary.fits(count, digit_count)
  for shift in 0..digit_count {
    if ((count >> shift) & 1) != 0 { @add_unsigned(edit circuit, numbers.shifted(bits, shift)) }
    prove every s: State {
      if circuit.allows(s) {
        @value(s)
          == low_bits((old self).value(s) + low_bits(count, shift + 1) * s.number(bits), @width())
      }
    } by {
      binary.shifts(count, shift)
      binary.next_copy((old self).value(s), s.number(bits), count, shift, @width())
    }
  }
}

pub fn Sum.resolved(take self, edit circuit: Circuit) -> List<Wire> {
  claim circuit.extends(old circuit) and result.size == @width()
  claim every s: State {
    if circuit.allows(s) { s.number(result) == @value(s) }
  } by {
    binary.add_after_cut(@constant, @on_wires(s), @width())
    binary.add_after_cut(@on_wires(s), low_bits(@constant, @width()), @width())
  }

  constant = numbers.constant(replace(edit @constant, 0), @running.size)
  @add_unsigned(edit circuit, constant)

  Sum { running, waiting, .. } = take self
  var bits = running
  numbers.add_to(edit circuit, edit bits, waiting)
  bits
}
