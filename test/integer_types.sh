#!/bin/sh
# A caller's own Integer type has to be refused by `stet prove` if packing it could go wrong.
set -eu

mkdir -p tmp
trap 'rm -f tmp/own_integer.stet' EXIT

# Proves a type that has the values from $1 to $2, and whose `plus_byte` is off by any $3. It imports
# just the trait, which is quicker.
prove_type() {
  cat > tmp/own_integer.stet <<END
import ../integers { Integer }

pub type Own { value: i128 } where $1 <= value <= $2

pub Own is Ordered

pub Own is Integer {
  fn widen(self) -> i128 { @value }
  fn is_below(self, other: Own) -> Bool { @value < other.value }
  fn narrow(value: i128) -> Own? { if $1 <= value <= $2 { Own { value } } else { none } }
  fn byte_at(self, shift: Int) -> u8 { u8.wrap(@value >> shift) }
  fn plus_byte(self, byte: u8, shift: Int) -> Own {
    Own { value: @value + (i128(byte) << shift) ${3:-} }
  }
}
END
  stet prove tmp/own_integer.stet 2>&1
}

expect_refusal() {
  if ! prove_type "$@" | grep -q 'this claim is false'; then
    echo "a type with the values $1..=$2 ${3:-} wasn't refused"
    exit 1
  fi
}

prove_type '-(1 << 63)' '(1 << 63) - 1'
prove_type 0 '(1 << 64) - 1'
expect_refusal 0 '1 << 64'
expect_refusal -1 '1 << 63'
expect_refusal 0 255 '+ 1'
