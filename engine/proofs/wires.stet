// Lemmas about the unsigned number on a list of wires.

import ../../specs/binary { bit_at, low_bits }
import ../gates { State, Wire, off }

pub proof fn one_more(bits: [Wire], place: Int) {
  require 0 <= place < bits.size
  claim every s: State {
    s.number(bits[..place + 1]) == s.number(bits[..place]) + s.worth(bits[place], place)
  }
}

pub proof fn split(s: State, bits: [Wire], count: Int) {
  require 0 <= count <= bits.size
  decreases bits.size
  claim s.number(bits) == s.number(bits[..count]) + s.number(bits[count..]) * pow2(count)

  if count < bits.size {
    top = bits.size - 1
    split(s, bits[..top], count)
    pow2_of_sum(top - count, count)
  }
}

pub proof fn lowest(s: State, bits: [Wire], count: Int) {
  require 0 <= count
  claim s.number(bits[..min(count, bits.size)]) == low_bits(s.number(bits), count)

  if count <= bits.size { split(s, bits, count) } else { pow2_grows(bits.size, count) }
}

// Past the last wire, the bits are off.
pub proof fn bit(bits: [Wire], place: Int) {
  require 0 <= place
  claim every s: State {
    s.is_on(bits.get(place) else off) == bit_at(s.number(bits), place)
  } by {
    lowest(s, bits, place)
    lowest(s, bits, place + 1)
    binary.next_bit(s.number(bits), place)
  }

  claim every s: State {
    low_bits(s.number(bits), place + 1)
      == low_bits(s.number(bits), place) + s.worth(bits.get(place) else off, place)
  }
}

pub proof fn spelled_by_bits(s: State, bits: [Wire], value: Int) {
  require every place, wire in bits { s.is_on(wire) == bit_at(value, place) }
  decreases bits.size
  claim s.spells(bits, value)

  if bits.size > 0 {
    spelled_by_bits(s, bits[..bits.size - 1], value)
    binary.next_bit(value, bits.size - 1)
  }
}

pub proof fn spelled_bit(s: State, bits: [Wire], value: Int, place: Int) {
  require s.spells(bits, value), 0 <= place < bits.size
  claim s.is_on(bits[place]) == bit_at(value, place)

  lowest(s, bits, place + 1)
  binary.fewer_bits(value, bits.size, place + 1)
  binary.next_bit(value, place)
}

pub proof fn same_bits(s: State, a: [Wire], t: State, b: [Wire]) {
  require a.size == b.size, every place in 0..a.size { s.is_on(a[place]) == t.is_on(b[place]) }
  decreases a.size
  claim s.number(a) == t.number(b)

  if a.size > 0 { same_bits(s, a[..a.size - 1], t, b[..a.size - 1]) }
}

pub proof fn replaced(before: [Wire], after: [Wire], place: Int) {
  require 0 <= place < before.size, after.size == before.size
  require every other in 0..after.size { other == place or after[other] == before[other] }
  claim every s: State {
    s.number(after) - s.worth(after[place], place)
      == s.number(before) - s.worth(before[place], place)
  } by {
    split(s, before, place + 1)
    split(s, after, place + 1)
  }
}

pub proof fn all_off(s: State, bits: [Wire]) {
  require every wire in bits { wire == off }
  claim s.number(bits) == 0
}

pub proof fn opposite(s: State, bits: [Wire], inverted: [Wire]) {
  require inverted.size == bits.size,
    every place, wire in bits { s.is_on(inverted[place]) != s.is_on(wire) }
  decreases bits.size
  claim s.number(inverted) == pow2(bits.size) - 1 - s.number(bits)

  if bits.size > 0 {
    opposite(s, bits[..bits.size - 1], inverted[..bits.size - 1])
  }
}
