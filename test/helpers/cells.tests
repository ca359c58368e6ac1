// Makes grids for the tests, and finds neighbors by an ordinary loop over coordinates.

import bitplanes { Axis, Edge, Grid, Offset }

pub fn flat_grid(width: Int, height: Int, edge: Edge) -> Grid {
  Grid { x: Axis(width, edge), y: Axis(height, edge) }
}

pub fn cell_count(grid: Grid) -> Size { grid.x.length * grid.y.length * grid.z.length }

fn coordinate(axis: Axis, at: i128) -> Int? {
  if 0 <= at < axis.length { return Int(at) }
  match axis.edge {
    :wrap => Int((at % axis.length + axis.length) % axis.length)
    :nearest => if at < 0 { 0 } else { axis.length - 1 }
    :wall => none
  }
}

// Each cell's neighbor, or none if it takes the wall.
pub fn plain_neighbors<T: Plain>(values: [T], grid: Grid, offset: Offset) -> List<T?> {
  var found = List<T?>()
  for z in 0..grid.z.length {
    for y in 0..grid.y.length {
      for x in 0..grid.x.length {
        if coordinate(grid.x, i128(x) + offset.x) is some(column)
            and coordinate(grid.y, i128(y) + offset.y) is some(row)
            and coordinate(grid.z, i128(z) + offset.z) is some(layer) {
          found.push(values[column + grid.x.length * (row + grid.y.length * layer)])
        } else {
          found.push(none)
        }
      }
    }
  }

  found
}

// The ends of the range for these neighbors of packed values.
pub fn plain_ends(values: [i128], neighbors: [i128?], wall: i128) -> [i128; 2] {
  (low, high) = (values.min() else 0, values.max() else 0)
  if neighbors.all(value => value is not none) { return [low, high] }
  if neighbors.all(value => value is none) { return [wall, wall] }
  [min(low, wall), max(high, wall)]
}

pub type Length = Int where 0 <= it <= 9

pub data SmallGrid { lengths: [Length; 3], edges: [Edge; 3] }

pub fn SmallGrid.grid(self) -> Grid {
  axes = List.filled_by(3, at => Axis(@lengths[at], @edges[at]))
  Grid { x: axes[0], y: axes[1], z: axes[2] }
}

pub type Small = Int where -4 <= it <= 4

// Any Int, though most are small, or else nearly every offset would be past a wall.
pub type Amount = zero | small(Small) | large(Int)

pub fn Amount.value(self) -> Int {
  match self {
    :zero => 0
    :small(value) => value
    :large(value) => value
  }
}

pub fn offset_of(amounts: [Amount; 3]) -> Offset {
  Offset(amounts[0].value(), amounts[1].value(), amounts[2].value())
}
