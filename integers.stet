// The integer types that can be packed and unpacked. Each does its arithmetic at its own width, so
// that a vector holds as many values as it can.

pub trait Integer: Plain + Ordered {
  pure widen(self) -> i128
  pure narrow(value: i128) -> Self?

  // Eight bits of self's distance above low, from bit `shift` on. A signed type's distances need
  // its sign bit too, which is why these two wrap.
  pure byte_above(self, low: Self, shift: Int) -> u8
  pure plus_byte(self, byte: u8, shift: Int) -> Self
}

pub u8 is Integer {
  fn widen(self) -> i128 { self }
  fn narrow(value: i128) -> u8? { u8.of(value) }
  fn byte_above(self, low: u8, shift: Int) -> u8 { (self -% low) >> shift }
  fn plus_byte(self, byte: u8, shift: Int) -> u8 { self +% (byte <<% shift) }
}

pub u16 is Integer {
  fn widen(self) -> i128 { self }
  fn narrow(value: i128) -> u16? { u16.of(value) }
  fn byte_above(self, low: u16, shift: Int) -> u8 { u8.wrap((self -% low) >> shift) }
  fn plus_byte(self, byte: u8, shift: Int) -> u16 { self +% (u16(byte) <<% shift) }
}

pub u32 is Integer {
  fn widen(self) -> i128 { self }
  fn narrow(value: i128) -> u32? { u32.of(value) }
  fn byte_above(self, low: u32, shift: Int) -> u8 { u8.wrap((self -% low) >> shift) }
  fn plus_byte(self, byte: u8, shift: Int) -> u32 { self +% (u32(byte) <<% shift) }
}

pub u64 is Integer {
  fn widen(self) -> i128 { self }
  fn narrow(value: i128) -> u64? { u64.of(value) }
  fn byte_above(self, low: u64, shift: Int) -> u8 { u8.wrap((self -% low) >> shift) }
  fn plus_byte(self, byte: u8, shift: Int) -> u64 { self +% (u64(byte) <<% shift) }
}

pub i8 is Integer {
  fn widen(self) -> i128 { self }
  fn narrow(value: i128) -> i8? { i8.of(value) }
  fn byte_above(self, low: i8, shift: Int) -> u8 { u8.wrap(self -% low) >> shift }
  fn plus_byte(self, byte: u8, shift: Int) -> i8 { self +% i8.wrap(byte <<% shift) }
}

pub i16 is Integer {
  fn widen(self) -> i128 { self }
  fn narrow(value: i128) -> i16? { i16.of(value) }
  fn byte_above(self, low: i16, shift: Int) -> u8 { u8.wrap(u16.wrap(self -% low) >> shift) }
  fn plus_byte(self, byte: u8, shift: Int) -> i16 { self +% i16.wrap(u16(byte) <<% shift) }
}

pub i32 is Integer {
  fn widen(self) -> i128 { self }
  fn narrow(value: i128) -> i32? { i32.of(value) }
  fn byte_above(self, low: i32, shift: Int) -> u8 { u8.wrap(u32.wrap(self -% low) >> shift) }
  fn plus_byte(self, byte: u8, shift: Int) -> i32 { self +% i32.wrap(u32(byte) <<% shift) }
}

pub Int is Integer {
  fn widen(self) -> i128 { self }
  fn narrow(value: i128) -> Int? { Int.of(value) }
  fn byte_above(self, low: Int, shift: Int) -> u8 { u8.wrap(u64.wrap(self -% low) >> shift) }
  fn plus_byte(self, byte: u8, shift: Int) -> Int { self +% Int.wrap(u64(byte) <<% shift) }
}
