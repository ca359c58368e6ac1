part of bitplanes

// Adds arrays position by position. Unlike a chain of `plus`, it reads each addend once, makes no
// arrays along the way, and resolves the carries only at the end.
pub fn Planes.sum(addends: [Planes]) -> Planes fails Error {
  first = addends.first() else fail :no_addends
  for addend in addends { _ = common_size(first.size(), addend.size()) }

  range = Range.sum(addends.map(addend => addend.range))
  var draft = Draft.new(first.size()), sum = Sum.new(range.plane_count())
  for addend in addends {
    number = addend.number_in(edit draft)
    sum.add(edit draft.circuit, number)
  }

  wires = sum.resolved(edit draft.circuit)
  Planes.of(range, draft.finished(wires))
}

// The grand total of all the positions, which always fits an i128.
pub fn Planes.total(self) -> i128 {
  var total: i128 = 0
  above_base = @through((edit circuit, number) => {
    (base, bits) = numbers.split_base(edit circuit, number)
    total = base * @size()
    bits
  })

  for place, count in above_base.counts() { total += i128(count) << place }
  total
}
