// Reads each cell's neighbor on a grid. A call fails if one of the grid's lengths is negative, or
// their product isn't the size.

part of bitplanes

// Gives cell (x, y, z) the value at (x + offset.x, y + offset.y, z + offset.z). The range covers
// the wall if any cell takes it, and is the wall alone if they all do.
pub fn Planes.neighbors(self, grid: Grid, offset: Offset, wall: Int = 0) -> Planes fails Error {
  grid.check(@size())
  if grid.walls_all(offset) { return Planes.filled(@size(), wall) }

  (low, high) = grid.neighbor_ends(@range, offset, wall)
  range = Range(low, high)
  Planes.of(range, grid.moved(@moved_to(range).bits.value, offset, wall))
}

// Sets each cell whose neighbor is set. The walls are set if `wall` is true.
pub fn Mask.neighbors(self, grid: Grid, offset: Offset, wall: Bool = false) -> Mask fails Error {
  grid.check(@size())
  Mask.of(grid.moved(@bits.value, offset, Int(wall)))
}
