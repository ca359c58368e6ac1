// The loop that adds up many things at each position, which `Planes.sum` and `stencil` share.

part of bitplanes

// Something that has an amount at each position, and can add that to a sum.
trait Addend {
  spec amount_at(self, position: Int) -> Int

  // Whether it can be added to a sum of this many positions and planes.
  spec suits(self, size: Int, width: Int) -> Bool

  add_to(self, edit draft: Draft, edit sum: Sum)
    proved require @suits(draft.size, sum.width())
    claim draft.extends(old draft) and sum.width() == (old sum).width()
    claim every position: Size, s: State {
      if position < draft.size and draft.is_at(position, s) {
        sum.value(s) == low_bits((old sum).value(s) + @amount_at(position), sum.width())
      }
    }
}

spec fn amounts_at<A: Addend>(addends: [A], position: Int) -> Int {
  addends.sum(addend => addend.amount_at(position))
}

// The total plus all the addends, modulo 2^width, where width is the total's count of wires.
fn with_addends<A: Addend>(total: Bundle, addends: [A]) -> Bundle {
  spec width = total.wires.size

  proved require every addend in addends { addend.suits(total.size, width) }
  claim result.size == total.size and result.wires.size == width
  claim every position in 0..total.size {
    result.number(position)
      == low_bits(total.number(position) + amounts_at(addends, position), width)
  }

  var draft = Draft.new(total.size)
  var sum = Sum.of(draft.include(total))
  for done, addend in addends {
    invariant draft.size == total.size and sum.width() == width
    invariant every position: Size, s: State {
      if position < draft.size and draft.is_at(position, s) {
        sum.value(s)
          == low_bits(total.number(position) + amounts_at(addends[..done], position), width)
      }
    }

    addend.add_to(edit draft, edit sum)
    prove every position: Size, s: State {
      if position < draft.size and draft.is_at(position, s) {
        sum.value(s)
          == low_bits(total.number(position) + amounts_at(addends[..done + 1], position), width)
      }
    } by {
      binary.add_after_cut(
        total.number(position) + amounts_at(addends[..done], position),
        addend.amount_at(position),
        width,
      )
    }
  }

  wires = sum.resolved(edit draft.circuit)
  draft.finished(wires)
}
