#!/bin/sh
# The README's rule for an array's memory has to come within a fifth of what arrays really take.
set -eu

mkdir -p tmp
trap 'rm -f tmp/array_memory tmp/array_memory.stet' EXIT

cat > tmp/array_memory.stet <<'END'
import bitplanes { Planes }

import /test/helpers/scripts { peak_memory }

fn main() -> u8 {
  [count, size, bits] = Env.args().filter_map(arg => arg.to_int()) else panic("it takes three")
  values = List.filled_by(size, at => u32(at % 2 * ((1 << bits) - 1)))
  before = peak_memory()
  arrays = List.filled_by(count, _ => Planes.pack(values))
  taken = peak_memory() - before
  by_rule = arrays.sum(array => bytes_for(array.size(), array.plane_count()))
  Console.print("{count} arrays of {size} {bits}-bit values: {taken} bytes, {by_rule} by the rule")
  if 5 * (by_rule - taken).abs() <= taken { 0 } else { 1 }
}

END
sed -n '/^fn bytes_for(/,/^}/p' README.md >> tmp/array_memory.stet
stet build tmp/array_memory.stet -o tmp/array_memory

# Each measurement needs its own process, since a peak never falls.
tmp/array_memory 100000 64 5
tmp/array_memory 100000 4097 5

# These have no planes, so it takes many to measure them.
tmp/array_memory 400000 64 0

# Sizes on both sides of a word, a tile and a batch, in enough arrays to take about 100 MB.
for size in 2 65 4096 4097 12289 65536 65537 300000 1100000; do
  for bits in 1 5 11 32; do
    count=$((800000000 / ((size + 4096) * (bits + 1))))
    tmp/array_memory "$count" "$size" "$bits"
  done
done
