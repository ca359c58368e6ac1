// The types that describe a grid, whether one fits an array, and which of its cells take the wall.

part engine/slide_plans, specs/neighbor_rule, proofs/grids

import ./engine/bundles { Bundle }
import ./engine/row_slides { Slide, origin_after }
import ./errors { Error }
import ./ranges { Range }

// What happens to a coordinate that's off the grid.
pub type Edge =
  // It comes round from the other side, as often as needed.
  | wrap
  // It stops at that edge's cell.
  | nearest
  // The cell gets the wall's value, whatever the other axes say.
  | wall

pub data Axis { length: Int, edge: Edge }

pub fn Axis.new(length: Int, edge: Edge) -> Axis { Axis { length, edge } }

// Cell (x, y, z) is position x + width * (y + height * z). An offset along an axis that's left out
// does nothing.
pub data Grid { x: Axis, y: Axis = Axis(1, :wrap), z: Axis = Axis(1, :wrap) }

pub data Offset { x: Int, y: Int, z: Int }

pub fn Offset.new(x: Int, y: Int = 0, z: Int = 0) -> Offset { Offset { x, y, z } }

// Fails unless the grid has this many cells.
internal fn Grid.check(self, size: Size) fails Error {
  claim succeeds == @fits(size)
  claim if fails { fails error and @is_misfit(size, error) }

  shortest = min(@x.length, min(@y.length, @z.length))
  if shortest < 0 { fail :negative_length(shortest) }

  layer_size = i128(@x.length) * @y.length
  if layer_size.checked_mul(@z.length) != i128(size) { fail :grid_differs(size) }
}

fn Axis.walls_any(self, offset: Int) -> Bool { @edge is :wall and offset != 0 }

fn Axis.walls_all(self, offset: Int) -> Bool { @edge is :wall and i128(offset).abs() >= @length }

fn Grid.is_empty(self) -> Bool { @x.length == 0 or @y.length == 0 or @z.length == 0 }

// Whether any cell takes the wall's value.
internal fn Grid.walls_any(self, offset: Offset) -> Bool {
  proved require @shortest() >= 0
  claim result == @has_walled_cell(offset)

  proof if not @is_empty() { corners_decide(self, offset) }
  not @is_empty() and (@x.walls_any(offset.x) or @y.walls_any(offset.y) or @z.walls_any(offset.z))
}

// Whether there are cells, and they all take the wall's value.
internal fn Grid.walls_all(self, offset: Offset) -> Bool {
  proved require @shortest() >= 0
  claim result == (@has_walled_cell(offset) and not @has_open_cell(offset))

  proof if not @is_empty() { corners_decide(self, offset) }
  not @is_empty() and (@x.walls_all(offset.x) or @y.walls_all(offset.y) or @z.walls_all(offset.z))
}

// The ends of the neighbors' range, which may be too far apart for a Range.
internal fn Grid.neighbor_ends(self, range: Range, offset: Offset, wall: Int) -> (i128, i128) {
  proved require @shortest() >= 0
  claim result.0 == @neighbor_range(range, offset, wall).0
    and result.1 == @neighbor_range(range, offset, wall).1

  if not @walls_any(offset) { return (range.low, range.high) }
  if @walls_all(offset) { return (wall, wall) }
  (min(range.low, wall), max(range.high, wall))
}
