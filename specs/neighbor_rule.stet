// Which cell is whose neighbor, as an ordinary loop would find it. Nothing here is compiled.

part of grids

pub spec fn Grid.size(self) -> Int { @x.length * @y.length * @z.length }

pub spec fn Grid.shortest(self) -> Int { min(@x.length, min(@y.length, @z.length)) }

pub spec fn Grid.fits(self, size: Int) -> Bool { @shortest() >= 0 and @size() == size }

// Whether this is the error for a grid that doesn't fit.
pub spec fn Grid.is_misfit(self, size: Int, error: Error) -> Bool {
  if @shortest() >= 0 { return error is :grid_differs(given) and given == size }
  error is :negative_length(length) and length == @shortest()
}

pub spec fn Grid.has_cell(self, x: Int, y: Int, z: Int) -> Bool {
  0 <= x < @x.length and 0 <= y < @y.length and 0 <= z < @z.length
}

pub spec fn Grid.position(self, x: Int, y: Int, z: Int) -> Int {
  opaque

  x + @x.length * (y + @y.length * z)
}

// Where a coordinate ends up, or none if it's in a wall.
pub spec fn Axis.reach(self, at: Int) -> Int? {
  require @length > 0
  claim if result is some(reached) { 0 <= reached < @length }

  if 0 <= at < @length { return at }
  match @edge {
    :wrap => at.floor_mod(@length)
    :nearest => if at < 0 { 0 } else { @length - 1 }
    :wall => none
  }
}

// The position that any coordinates lead to, or none if one of them is in a wall.
pub spec fn Grid.reach(self, x: Int, y: Int, z: Int) -> Int? {
  require @shortest() > 0

  @position(try @x.reach(x), try @y.reach(y), try @z.reach(z))
}

// The position of a cell's neighbor, or none if the cell takes the wall's value.
pub spec fn Grid.neighbor(self, position: Int, offset: Offset) -> Int? {
  opaque

  if @shortest() <= 0 { return none }
  (x, row) = (position % @x.length, position / @x.length)
  @reach(x + offset.x, row % @y.length + offset.y, row / @y.length + offset.z)
}

pub spec fn Grid.has_walled_cell(self, offset: Offset) -> Bool {
  any position in 0..@size() { @neighbor(position, offset) is none }
}

pub spec fn Grid.has_open_cell(self, offset: Offset) -> Bool {
  any position in 0..@size() { @neighbor(position, offset) is not none }
}

// The low and the high end of the range for the neighbors of an array that has this one.
pub spec fn Grid.neighbor_range(self, range: Range, offset: Offset, wall: Int) -> (Int, Int) {
  opaque

  if not @has_walled_cell(offset) { return (range.low, range.high) }
  if @has_open_cell(offset) { (min(range.low, wall), max(range.high, wall)) } else { (wall, wall) }
}
