// Adds many arrays position by position, and totals the positions of one.

part of bitplanes

// Adds arrays position by position. Unlike a chain of `plus`, it reads each addend once, makes no
// arrays along the way, and resolves the carries only at the end.
pub fn Planes.sum(addends: [Planes]) -> Planes fails Error {
  spec sizes_agree = addends.size > 0
    and every addend in addends { addend.size() == addends[0].size() }

  claim succeeds == (sizes_agree and Range.sum(addends.map(addend => addend.range)) succeeds)
  claim if addends.is_empty() {
    fails :no_addends
  } else if not sizes_agree {
    fails :sizes_differ(_, _)
  } else if fails {
    fails :too_wide
  }

  claim if succeeds {
    result.size() == addends[0].size()
      and result.range == Range.sum(addends.map(addend => addend.range))
  }

  claim if succeeds {
    every position in 0..result.size() { result.at(position) == sum_at(addends, position) }
  }

  first = addends.first() else fail :no_addends
  for addend in addends { _ = common_size(first.size(), addend.size()) }

  range = Range.sum(addends.map(addend => addend.range))
  bits = with_addends(Bundle.constant(first.size(), 0, range.plane_count()), addends)
  prove every position in 0..first.size() { range.low <= sum_at(addends, position) <= range.high }

  proof has_values(range, bits, position => sum_at(addends, position))
  Planes.of(range, bits)
}

Planes is Addend {
  spec fn amount_at(self, position: Int) -> Int { @at(position) }
  spec fn suits(self, size: Int, _width: Int) -> Bool { @size() == size }

  fn add_to(self, edit draft: Draft, edit sum: Sum) {
    number = @number_in(edit draft)
    sum.add(edit draft.circuit, number)
  }
}

pub spec fn sum_at(addends: [Planes], position: Int) -> Int {
  addends.sum(addend => addend.at(position))
}

// The grand total of all the positions, which always fits an i128.
pub fn Planes.total(self) -> i128 {
  claim result == range_list(0, @size()).sum(position => @at(position))

  var draft = Draft.new(@size())
  number = @number_in(edit draft)
  (base, wires) = numbers.split_base(edit draft.circuit, number)
  above_base = draft.finished(wires)
  proof adds_base(self, base, above_base, @size())
  base * @size() + above_base.total()
}

proof fn adds_base(array: Planes, base: Int, above: Bundle, end: Int) {
  require end >= 0, every position in 0..end { array.at(position) == base + above.number(position) }
  decreases end
  claim range_list(0, end).sum(position => array.at(position))
    == base * end + range_list(0, end).sum(position => above.number(position))

  if end > 0 { adds_base(array, base, above, end - 1) }
}
