// Adds many numbers, and resolves their carries only once.
//
// Each column of the sum has room for two bits. When a third arrives, a full adder turns the three
// into one that stays and a carry, which arrives at the next column. Every adder gets rid of one
// bit, so the whole sum costs about one adder for each plane of the addends, however wide it grows.

import ../gates { Circuit, Wire, off }
import ./numbers { Number }

// The sum is running + waiting + constant, modulo 2^width. A place that's free is `off`.
pub type Sum { running: List<Wire>, waiting: List<Wire>, constant: i128 = 0 }

pub fn Sum.new(width: Size) -> Sum {
  Sum { running: List.filled(width, off), waiting: List.filled(width, off) }
}

// Adds a bit that's worth 2^place.
pub fn Sum.add_bit(edit self, edit circuit: Circuit, bit: Wire, place: Size) {
  var arriving = bit
  for column in place..@running.size {
    if arriving == off { return }
    if @running[column] == off {
      swap(edit @running[column], edit arriving)
    } else if @waiting[column] == off {
      swap(edit @waiting[column], edit arriving)
    } else {
      (@running[column], arriving) = circuit.add_bits(@running[column], @waiting[column], arriving)
      @waiting[column] = off
    }
  }
}

// Adds the number as a constant and a few bits above it, which saves extending its sign.
pub fn Sum.add(edit self, edit circuit: Circuit, number: Number) {
  (base, bits) = numbers.split_base(edit circuit, number)
  @constant += base
  for place, bit in bits { @add_bit(edit circuit, bit, place) }
}

pub fn Sum.resolved(take self, edit circuit: Circuit) -> List<Wire> {
  for place, bit in numbers.constant(@constant, @running.size) {
    @add_bit(edit circuit, bit, place)
  }

  Sum { running, waiting, .. } = take self
  var bits = running
  numbers.add_to(edit circuit, edit bits, waiting)
  bits
}
