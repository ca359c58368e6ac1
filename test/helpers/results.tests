import bitplanes { Axis, Error, Grid, Offset, Partial, Planes, Term }

// What every operation makes of two arrays. One that's refused gives `a` instead. Only
// bitplanes.tests can see a Partial's own array, so the caller says how to get it.
pub fn all_results(
  a: Planes,
  b: Planes,
  values_of: fn(Partial) -> Planes fails Error,
) -> List<Planes> {
  (less, equal) = (a.less_than(b), a.equal_to(b))
  is_small = b.at_most(Planes.filled(b.size(), 5))
  joined = less.union(equal).intersection(is_small)
  var masks = [less, equal, is_small, a.at_least(b), a.greater_than(b)].list()
  masks.extend([less.union(equal), joined, joined.inverted()])

  var results = [a.stored(), a.tightened(), a.with_range(a.tightened().range)].list()
  results.push(a.plus(b) catch :too_wide { a })
  results.push(a.minus(b) catch :too_wide { a })
  results.push(a.times(b) catch :too_wide { a })
  results.push(a.squared() catch :too_wide { a })
  results.push(Planes.sum([a]))
  results.push(Planes.sum([a, b, less.to_planes()]) catch :too_wide { a })
  results.push(joined.select(a, b) catch :too_wide { a })
  results.push(a.with_range(a.range.union(b.range)) catch :too_wide { a })

  ring = Grid { x: Axis(a.size(), :wrap) }
  masks.extend([less.neighbors(ring, Offset(0)), joined.neighbors(ring, Offset(1))])
  results.push(a.neighbors(ring, Offset(1)))
  results.push(a.stencil(ring, [Term(Offset(-1), 2), Term(Offset(0), -1)]) catch :too_wide { a })

  quotient = a.divided_by(b) catch :too_wide { a.remainder(b) }
  for answer in [quotient, a.remainder(b), a.square_root()] {
    masks.push(answer.undefined)
    results.push(values_of(answer))
    for fallback in [0, 1, 77] { results.push(answer.or_else(fallback)) }
  }

  results + masks.map(mask => mask.to_planes())
}
