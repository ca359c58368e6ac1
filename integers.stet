// The integer types that can be packed and unpacked. Each does its arithmetic at its own width, so
// that a vector holds as many values as it can.

pub trait Integer: Plain + Ordered reads, builds {
  // Whether it may lack zero, or a value between two that it has. Each value is then narrowed by
  // itself as it's unpacked.
  const may_have_gaps: Bool = false

  // Any two values can share an array, so an Int has to hold them all, or else a u64.
  pure widen(self) -> i128
    claim Int.min_value() <= result <= u64.max_value()
    claim result <= Int.max_value() or every other: Self { other.widen() >= 0 }

  pure is_below(self, other: Self) -> Bool
    claim result == (@widen() < other.widen())

  pure narrow(value: i128) -> Self?
    claim if result is some(narrowed) {
      narrowed.widen() == value
    } else {
      value != 0 or Self.may_have_gaps
    }

  // Eight of its bits in two's complement, from bit `shift` on.
  pure byte_at(self, shift: Int) -> u8
    claim if 0 <= shift < 64 and shift % 8 == 0 { result == u8.wrap(@widen() >> shift) }

  // Unpacking only calls this if there are no gaps, since a sum of some of a value's bytes may fall
  // in one. A type that has gaps leaves it out. The byte may reach a signed type's sign bit, which
  // is why the plain types wrap.
  pure plus_byte(self, byte: u8, shift: Int) -> Self {
    claim if not Self.may_have_gaps and 0 <= shift < 64 and shift % 8 == 0 {
      every high: Self {
        @widen() + (Int(byte) << shift) > high.widen()
          or result.widen() == @widen() + (Int(byte) << shift)
      }
    }

    Self.narrow(@widen() + (i128(byte) << shift)) else self
  }
}

pub u8 is Integer {
  fn widen(self) -> i128 { self }
  fn is_below(self, other: u8) -> Bool { self < other }
  fn narrow(value: i128) -> u8? { u8.of(value) }
  fn byte_at(self, shift: Int) -> u8 { self >> shift }
  fn plus_byte(self, byte: u8, shift: Int) -> u8 { self +% (byte <<% shift) }
}

pub u16 is Integer {
  fn widen(self) -> i128 { self }
  fn is_below(self, other: u16) -> Bool { self < other }
  fn narrow(value: i128) -> u16? { u16.of(value) }
  fn byte_at(self, shift: Int) -> u8 { u8.wrap(self >> shift) }
  fn plus_byte(self, byte: u8, shift: Int) -> u16 { self +% (u16(byte) <<% shift) }
}

pub u32 is Integer {
  fn widen(self) -> i128 { self }
  fn is_below(self, other: u32) -> Bool { self < other }
  fn narrow(value: i128) -> u32? { u32.of(value) }
  fn byte_at(self, shift: Int) -> u8 { u8.wrap(self >> shift) }
  fn plus_byte(self, byte: u8, shift: Int) -> u32 { self +% (u32(byte) <<% shift) }
}

pub u64 is Integer {
  fn widen(self) -> i128 { self }
  fn is_below(self, other: u64) -> Bool { self < other }
  fn narrow(value: i128) -> u64? { u64.of(value) }
  fn byte_at(self, shift: Int) -> u8 { u8.wrap(self >> shift) }
  fn plus_byte(self, byte: u8, shift: Int) -> u64 { self +% (u64(byte) <<% shift) }
}

pub i8 is Integer {
  fn widen(self) -> i128 { self }
  fn is_below(self, other: i8) -> Bool { self < other }
  fn narrow(value: i128) -> i8? { i8.of(value) }
  fn byte_at(self, shift: Int) -> u8 { u8.wrap(self >> shift) }
  fn plus_byte(self, byte: u8, shift: Int) -> i8 { self +% i8.wrap(byte <<% shift) }
}

pub i16 is Integer {
  fn widen(self) -> i128 { self }
  fn is_below(self, other: i16) -> Bool { self < other }
  fn narrow(value: i128) -> i16? { i16.of(value) }
  fn byte_at(self, shift: Int) -> u8 { u8.wrap(self >> shift) }
  fn plus_byte(self, byte: u8, shift: Int) -> i16 { self +% i16.wrap(u16(byte) <<% shift) }
}

pub i32 is Integer {
  fn widen(self) -> i128 { self }
  fn is_below(self, other: i32) -> Bool { self < other }
  fn narrow(value: i128) -> i32? { i32.of(value) }
  fn byte_at(self, shift: Int) -> u8 { u8.wrap(self >> shift) }
  fn plus_byte(self, byte: u8, shift: Int) -> i32 { self +% i32.wrap(u32(byte) <<% shift) }
}

pub Int is Integer {
  fn widen(self) -> i128 { self }
  fn is_below(self, other: Int) -> Bool { self < other }
  fn narrow(value: i128) -> Int? { Int.of(value) }
  fn byte_at(self, shift: Int) -> u8 { u8.wrap(self >> shift) }
  fn plus_byte(self, byte: u8, shift: Int) -> Int { self +% Int.wrap(u64(byte) <<% shift) }
}

// A ranged or distinct type has one part, which is the integer beneath it.
every wrapper of Integer is Integer {
  may_have_gaps = true

  fn widen(self) -> i128 {
    for beneath in Self { return self[beneath].widen() }
    panic("a wrapper has a part")
  }

  fn is_below(self, other: Self) -> Bool {
    for beneath in Self { return self[beneath].is_below(other[beneath]) }
    panic("a wrapper has a part")
  }

  fn narrow(value: i128) -> Self? {
    Self { for _<F> => try F.narrow(value) } catch _ { none }
  }

  fn byte_at(self, shift: Int) -> u8 {
    for beneath in Self { return self[beneath].byte_at(shift) }
    panic("a wrapper has a part")
  }
}
