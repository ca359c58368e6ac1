// Reads each cell's neighbor on a grid. A call fails if one of the grid's lengths is negative, or
// their product isn't the size.

part of bitplanes

// The value that a cell gets from its neighbor or from the wall, for claims.
pub spec fn Planes.neighbor_at(self, position: Int, grid: Grid, offset: Offset, wall: Int) -> Int {
  if grid.neighbor(position, offset) is some(other) { @at(other) } else { wall }
}

// Gives cell (x, y, z) the value at (x + offset.x, y + offset.y, z + offset.z). The range covers
// the wall if any cell takes it, and is the wall alone if they all do.
pub fn Planes.neighbors(self, grid: Grid, offset: Offset, wall: Int = 0) -> Planes fails Error {
  spec ends = grid.neighbor_range(@range, offset, wall)

  claim succeeds == (grid.fits(@size()) and ranges.one_type_holds(ends.0, ends.1))
  claim if not grid.fits(@size()) {
    fails error and grid.is_misfit(@size(), error)
  } else if fails {
    fails :too_wide
  }

  claim if succeeds {
    result.size() == @size() and result.range.low == ends.0 and result.range.high == ends.1
  }

  claim if succeeds {
    every position in 0..@size() {
      result.at(position) == @neighbor_at(position, grid, offset, wall)
    }
  }

  grid.check(@size())
  if grid.walls_all(offset) { return Planes.filled(@size(), wall) }

  (low, high) = grid.neighbor_ends(@range, offset, wall)
  range = Range(low, high)
  widened = @moved_to(range)
  bits = grid.moved(widened.bits.value, offset, wall)
  proof grids.neighbors_are_inside(grid, offset)

  Planes.of(range, bits)
}

// Sets each cell whose neighbor is set. The walls are set if `wall` is true.
pub fn Mask.neighbors(self, grid: Grid, offset: Offset, wall: Bool = false) -> Mask fails Error {
  claim succeeds == grid.fits(@size())
  claim if fails { fails error and grid.is_misfit(@size(), error) }
  claim if succeeds {
    result.marks(@size(), position => if grid.neighbor(position, offset) is some(other) {
      @has(other)
    } else {
      wall
    })
  }

  grid.check(@size())
  proof grids.neighbors_are_inside(grid, offset)
  proof binary.fits(Int(wall), 1)
  Mask.of(grid.moved(@bits.value, offset, Int(wall)))
}
