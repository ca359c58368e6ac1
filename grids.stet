// How an array's positions make a grid, and which slides bring each cell its neighbor.

part coordinates, proofs/grids

import ./bundles { Bundle }
import ./errors { Error }
import ./ranges { Range }
import ./slides { Slide, origin_after }

// What happens to a coordinate that's off the grid.
pub type Edge =
  // It comes round from the other side, as often as needed.
  | wrap
  // It stops at that edge's cell.
  | nearest
  // The cell gets the wall's value, whatever the other axes say.
  | wall

pub data Axis { length: Int, edge: Edge }

pub fn Axis.new(length: Int, edge: Edge) -> Axis { Axis { length, edge } }

// Cell (x, y, z) is position x + width * (y + height * z). An offset along an axis that's left out
// does nothing.
pub data Grid { x: Axis, y: Axis = Axis(1, :wrap), z: Axis = Axis(1, :wrap) }

pub data Offset { x: Int, y: Int, z: Int }

pub fn Offset.new(x: Int, y: Int = 0, z: Int = 0) -> Offset { Offset { x, y, z } }

// Fails unless the grid has this many cells.
internal fn Grid.check(self, size: Size) fails Error {
  claim succeeds == @fits(size)
  claim if fails { fails error and @is_misfit(size, error) }

  shortest = min(@x.length, min(@y.length, @z.length))
  if shortest < 0 { fail :negative_length(shortest) }

  layer_size = i128(@x.length) * @y.length
  if layer_size.checked_mul(@z.length) != i128(size) { fail :grid_differs(size) }
}

fn Axis.walls_any(self, offset: Int) -> Bool { @edge is :wall and offset != 0 }

fn Axis.walls_all(self, offset: Int) -> Bool { @edge is :wall and i128(offset).abs() >= @length }

fn Grid.is_empty(self) -> Bool { @x.length == 0 or @y.length == 0 or @z.length == 0 }

// Whether any cell takes the wall's value.
internal fn Grid.walls_any(self, offset: Offset) -> Bool {
  proved require @shortest() >= 0
  claim result == @has_walled_cell(offset)

  proof if not @is_empty() { corners_decide(self, offset) }
  not @is_empty() and (@x.walls_any(offset.x) or @y.walls_any(offset.y) or @z.walls_any(offset.z))
}

// Whether there are cells, and they all take the wall's value.
internal fn Grid.walls_all(self, offset: Offset) -> Bool {
  proved require @shortest() >= 0
  claim result == (@has_walled_cell(offset) and not @has_open_cell(offset))

  proof if not @is_empty() { corners_decide(self, offset) }
  not @is_empty() and (@x.walls_all(offset.x) or @y.walls_all(offset.y) or @z.walls_all(offset.z))
}

// The ends of the neighbors' range, which may be too far apart for a Range.
internal fn Grid.neighbor_ends(self, range: Range, offset: Offset, wall: Int) -> (i128, i128) {
  proved require @shortest() >= 0
  claim result.0 == @neighbor_range(range, offset, wall).0
    and result.1 == @neighbor_range(range, offset, wall).1

  if not @walls_any(offset) { return (range.low, range.high) }
  if @walls_all(offset) { return (wall, wall) }
  (min(range.low, wall), max(range.high, wall))
}

// Gives each cell its neighbor's bits, or the lowest bits of `wall`.
internal fn Grid.moved(self, bits: Bundle, offset: Offset, wall: i128) -> Bundle {
  proved require @fits(bits.size)
  claim result.size == bits.size and result.wires.size == bits.wires.size
  claim every position in 0..bits.size {
    result.number(position) == bits.number_from(@neighbor(position, offset), wall)
  }

  if @is_empty() or @walls_all(offset) { return Bundle.constant(bits.size, wall, bits.wires.size) }

  along_x = @x.slides(1, offset.x)
  along_y = @y.slides(@x.length, offset.y)
  along_z = @z.slides(@x.length * @y.length, offset.z)
  proof {
    slides.stay_in_periods(along_x, @x.length, @y.length * @z.length)
    slides.stay_in_periods(along_y, @x.length * @y.length, @z.length)
  }

  prove every position in 0..bits.size {
    origin_after(along_x + along_y + along_z, position) == @neighbor(position, offset)
  } by {
    axes_combine(self, offset, along_x, along_y, along_z, position)
  }

  bits.slid(along_x + along_y + along_z, wall)
}

// The axis's cells are `stride` positions apart.
fn Axis.slides(self, stride: Size, offset: Int) -> List<Slide> {
  proved require stride > 0 and @length > 0 and not @walls_all(offset)
  claim @is_moved_by(result, stride, offset)
  claim every slide in result { slide.keeps_to(@length * stride) }

  if @edge is :nearest { return @slides_to_nearest(stride, offset) }

  distance = if @edge is :wrap { offset.floor_mod(@length) } else { offset }
  if distance == 0 { return [] }

  otherwise: Int? = if @edge is :wrap { distance - @length } else { none }
  slide = @slide(stride, distance, otherwise)
  proof moves_at_once(self, slide, stride, offset, distance, otherwise)
  [slide]
}

// Each cell reads the one `distance` cells on, or if that's off the grid, the one `otherwise` on.
fn Axis.slide(self, stride: Size, distance: Int, otherwise: Int?) -> Slide {
  proved require stride > 0 and 0 < distance.abs() < @length
  proved require (otherwise else 0) == 0 or (distance > 0 and otherwise == distance - @length)
  claim @is_slide(result, stride, distance, otherwise) and result.keeps_to(@length * stride)

  period = @length * stride
  (inside, outside) = (distance * stride, otherwise.map(cells => cells * stride))
  if distance > 0 {
    Slide { period, cut: period - inside, before: inside, after: outside }
  } else {
    Slide { period, cut: -inside, before: outside, after: inside }
  }
}

// A cell that would read past the edge keeps its value, so that has to be the edge's already. Each
// slide doubles the cells that have it, which lets the next go twice as far.
fn Axis.slides_to_nearest(self, stride: Size, offset: Int) -> List<Slide> {
  proved require stride > 0 and @length > 0 and @edge is :nearest
  claim @is_moved_by(result, stride, offset)
  claim every slide in result { slide.keeps_to(@length * stride) }

  // At the axis's far end, every cell has reached the edge.
  goal = offset.clamp(1 - @length, @length - 1)
  var planned = List<Slide>(), done = 0
  proof stands_still(self, stride, 0)
  while done != goal {
    decreases (goal - done).abs()

    // Each cell has its neighbor at the offset `done`.
    invariant min(goal, 0) <= done <= max(goal, 0) and @is_moved_by(planned, stride, done)

    distance = (goal - done).clamp(-1 - done.abs(), 1 + done.abs())
    next = @slide(stride, distance, 0)
    proof goes_further(self, planned, next, stride, done, distance)
    planned.push(next)
    done += distance
  }

  planned
}
