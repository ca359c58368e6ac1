// A step of heat flow on an insulated plate, for users to copy. README.md shows these two
// functions.

part proofs/heat

import bitplanes { Axis, Grid, Offset, Planes, Range }

// What each cell gains from its neighbor on one side. The neighbor gains just the opposite.
fn gain(heat: Planes, plate: Grid, side: Offset) -> Planes {
  proved require is_insulated(plate)
  claim if succeeds {
    plate.fits(heat.size()) and result.size() == heat.size() and every position in 0..heat.size() {
      result.at(position) == gain_at(heat, plate, side, position)
    }
  }

  claim if plate.fits(heat.size()) and has_63_bits(heat) {
    succeeds and -(1 << 60) <= result.range.low and result.range.high <= 1 << 60
  }

  proof if plate.fits(heat.size()) { has_no_walls(plate, heat.range, side) }
  heat.neighbors(plate, side).minus(heat).divided_to_nearest(8)
}

pub fn next_heat(heat: Planes, width: Int, height: Int) -> Planes {
  // No heat is lost or made, no cell leaves the range, and the planes don't grow.
  claim if succeeds {
    result.size() == heat.size()
      and total_of(result) == total_of(heat)
      and result.range == heat.range
  }

  claim if width >= 0 and height >= 0 and width * height == heat.size() and has_63_bits(heat) {
    succeeds
  }

  plate = Grid { x: Axis(width, :nearest), y: Axis(height, :nearest) }
  (left, right) = (gain(heat, plate, Offset(-1, 0)), gain(heat, plate, Offset(1, 0)))
  (above, below) = (gain(heat, plate, Offset(0, -1)), gain(heat, plate, Offset(0, 1)))
  next = Planes.sum([heat, left, right, above, below])
  prove every position in 0..heat.size() { next.at(position) == heat_after(heat, plate, position) }
  proof keeps_total(heat, plate, next)
  proof keeps_range(heat, plate, next)
  next.with_range(heat.range)
}
