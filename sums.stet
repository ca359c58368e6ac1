part of bitplanes

// Adds arrays position by position. Unlike a chain of `plus`, it reads each addend once, makes no
// arrays along the way, and resolves the carries only at the end.
pub fn Planes.sum(addends: [Planes]) -> Planes fails Error {
  first = addends.first() else fail :no_addends
  for addend in addends { _ = common_size(first.size(), addend.size()) }

  range = Range(addends.sum(addend => addend.range.low), addends.sum(addend => addend.range.high))
  offsets = addends.map(addend => addend.offsets)
  Planes.build(first.size(), range, (index, edit out, edit scratch) => {
    carry_save.add_all(offsets, index, edit out, edit scratch)
  })
}

// The grand total of all the positions, which always fits an i128.
pub fn Planes.total(self) -> i128 { @range.low * @size() + @offsets.total() }
