// Why sliding along each axis in turn brings each cell its neighbor.

part of grids

// A position, from its coordinate on this axis and its places among the earlier and later axes.
spec fn Axis.place(self, stride: Int, inner: Int, at: Int, outer: Int) -> Int {
  opaque

  inner + stride * (at + @length * outer)
}

// Whether the slides bring a position the bits from another coordinate, or from the wall.
spec fn Axis.brings(
  self,
  moves: [Slide],
  stride: Int,
  inner: Int,
  at: Int,
  outer: Int,
  from: Int?,
) -> Bool {
  origin = origin_after(moves, @place(stride, inner, at, outer))
  if from is some(other) { origin == @place(stride, inner, other, outer) } else { origin is none }
}

// Whether the slides bring each cell its neighbor along this axis.
spec fn Axis.is_moved_by(self, moves: [Slide], stride: Int, offset: Int) -> Bool {
  opaque

  @length > 0 and every inner in 0..stride {
    every at in 0..@length {
      every outer: Size {
        @brings(moves, stride, inner, at, outer, @reach(at + offset))
      }
    }
  }
}

spec fn Axis.is_slide(self, slide: Slide, stride: Int, distance: Int, otherwise: Int?) -> Bool {
  opaque

  (inside, outside) = if distance > 0 {
    (slide.before, slide.after)
  } else {
    (slide.after, slide.before)
  }

  stride > 0
    and 0 < distance.abs() < @length
    and slide.period == @length * stride
    and slide.cut == (if distance > 0 { @length - distance } else { -distance }) * stride
    and (inside is some(near) and near == distance * stride)
    and if otherwise is some(cells) {
      outside is some(far) and far == cells * stride
    } else {
      outside is none
    }
}

proof fn one_slide(
  axis: Axis,
  slide: Slide,
  stride: Int,
  distance: Int,
  otherwise: Int?,
  inner: Int,
  at: Int,
  outer: Int,
) {
  origin = slide.origin(axis.place(stride, inner, at, outer))

  require axis.is_slide(slide, stride, distance, otherwise),
    0 <= inner < stride,
    0 <= at < axis.length

  claim if 0 <= at + distance < axis.length {
    origin == axis.place(stride, inner, at + distance, outer)
  } else if otherwise is some(cells) {
    origin == axis.place(stride, inner, at + cells, outer)
  } else {
    origin is none
  }
}

proof fn is_below(inner: Int, stride: Int, at: Int, limit: Int) {
  require 0 <= inner < stride, at >= 0
  claim inner + stride * at >= at and (inner + stride * at < limit * stride) == (at < limit)
}

proof fn wraps_once(length: Int, at: Int, offset: Int) {
  require 0 <= at < length

  sum = at + offset.floor_mod(length)

  claim (at + offset).floor_mod(length) == if sum < length { sum } else { sum - length }
}

proof fn divides(value: Int, divisor: Int, quotient: Int, remainder: Int) {
  require value == remainder + divisor * quotient, 0 <= remainder < divisor
  claim value.floor_mod(divisor) == remainder
  claim if quotient >= 0 { value % divisor == remainder and value / divisor == quotient }
}

// One slide is enough for an axis that wraps or has walls.
proof fn moves_at_once(
  axis: Axis,
  slide: Slide,
  stride: Int,
  offset: Int,
  distance: Int,
  otherwise: Int?,
) {
  require axis.length > 0, axis.is_slide(slide, stride, distance, otherwise)
  require if axis.edge is :wrap {
    distance == offset.floor_mod(axis.length) and otherwise == distance - axis.length
  } else {
    axis.edge is :wall and distance == offset and otherwise is none
  }

  claim axis.is_moved_by([slide], stride, offset)

  prove every inner in 0..stride {
    every at in 0..axis.length {
      every outer: Size {
        axis.brings([slide], stride, inner, at, outer, axis.reach(at + offset))
      }
    }
  } by {
    one_slide(axis, slide, stride, distance, otherwise, inner, at, outer)
    wraps_once(axis.length, at, offset)
  }
}

proof fn goes_further(
  axis: Axis,
  moves: [Slide],
  slide: Slide,
  stride: Int,
  done: Int,
  distance: Int,
) {
  require axis.edge is :nearest,
    axis.length > 0,
    axis.is_moved_by(moves, stride, done),
    axis.is_slide(slide, stride, distance, 0)
  require if distance > 0 { distance <= done + 1 } else { done <= 0 and distance >= done - 1 }
  claim axis.is_moved_by(moves + [slide], stride, done + distance)

  prove every inner in 0..stride {
    every at in 0..axis.length {
      every outer: Size {
        axis.brings(moves + [slide], stride, inner, at, outer, axis.reach(at + done + distance))
      }
    }
  } by {
    one_slide(axis, slide, stride, distance, 0, inner, at, outer)
  }
}

// A cell has a position on the grid, and its neighbor there is the one that its coordinates give.
internal proof fn by_coordinates(grid: Grid, x: Int, y: Int, z: Int, offset: Offset) {
  position = grid.position(x, y, z)

  require grid.has_cell(x, y, z)

  claim 0 <= position < grid.size()
  claim grid.neighbor(position, offset) == grid.reach(x + offset.x, y + offset.y, z + offset.z)

  row = y + grid.y.length * z
  divides(position, grid.x.length, row, x)
}

// Each position is some cell's.
spec fn Grid.cell_at(self, position: Int) -> (Int, Int, Int) {
  opaque

  require @shortest() > 0, 0 <= position < @size()
  claim @has_cell(result.0, result.1, result.2)
    and @position(result.0, result.1, result.2) == position

  (x, row) = (position % @x.length, position / @x.length)
  proof is_below(x, @x.length, row, @z.length * @y.length)
  proof is_below(row % @y.length, @y.length, row / @y.length, @z.length)
  (x, row % @y.length, row / @y.length)
}

internal proof fn neighbors_are_inside(grid: Grid, offset: Offset) {
  claim every position in 0..grid.size() {
    if grid.neighbor(position, offset) is some(other) { 0 <= other < grid.size() }
  }
}

// The end of the axis that an offset heads for.
spec fn Axis.end_toward(self, offset: Int) -> Int {
  if offset > 0 { @length - 1 } else { 0 }
}

// The corner that an offset heads for is the first to take the wall, and the opposite is the last.
proof fn corners_decide(grid: Grid, offset: Offset) {
  require grid.shortest() > 0
  claim grid.has_walled_cell(offset)
    == (grid.x.walls_any(offset.x) or grid.y.walls_any(offset.y) or grid.z.walls_any(offset.z))
  claim grid.has_open_cell(offset)
    != (grid.x.walls_all(offset.x) or grid.y.walls_all(offset.y) or grid.z.walls_all(offset.z))

  walls_any = grid.x.walls_any(offset.x) or grid.y.walls_any(offset.y) or grid.z.walls_any(offset.z)
  walls_all = grid.x.walls_all(offset.x) or grid.y.walls_all(offset.y) or grid.z.walls_all(offset.z)
  prove if walls_any { grid.has_walled_cell(offset) } by {
    by_coordinates(
      grid,
      grid.x.end_toward(offset.x),
      grid.y.end_toward(offset.y),
      grid.z.end_toward(offset.z),
      offset,
    )
  }

  prove if not walls_all { grid.has_open_cell(offset) } by {
    by_coordinates(
      grid,
      grid.x.end_toward(-offset.x),
      grid.y.end_toward(-offset.y),
      grid.z.end_toward(-offset.z),
      offset,
    )
  }

  prove every position in 0..grid.size() {
    if grid.neighbor(position, offset) is none { walls_any } else { not walls_all }
  }
}

proof fn brings_one(
  axis: Axis,
  moves: [Slide],
  stride: Int,
  offset: Int,
  inner: Int,
  at: Int,
  outer: Size,
) {
  require axis.is_moved_by(moves, stride, offset), 0 <= inner < stride, 0 <= at < axis.length
  claim axis.brings(moves, stride, inner, at, outer, axis.reach(at + offset))
}

// A cell's position, as each axis sees it.
proof fn has_places(grid: Grid, x: Int, y: Int, z: Int) {
  (width, height) = (grid.x.length, grid.y.length)

  claim grid.position(x, y, z) == grid.x.place(1, 0, x, y + height * z)
  claim grid.position(x, y, z) == grid.y.place(width, x, y, z)
  claim grid.position(x, y, z) == grid.z.place(width * height, x + width * y, z, 0)
}

proof fn axes_combine(
  grid: Grid,
  offset: Offset,
  along_x: [Slide],
  along_y: [Slide],
  along_z: [Slide],
  position: Size,
) {
  (width, height) = (grid.x.length, grid.y.length)

  require grid.shortest() > 0, position < grid.size(), height * grid.z.length <= 1 << 56
  require grid.x.is_moved_by(along_x, 1, offset.x),
    grid.y.is_moved_by(along_y, width, offset.y),
    grid.z.is_moved_by(along_z, width * height, offset.z)

  claim origin_after(along_x + along_y + along_z, position) == grid.neighbor(position, offset)

  (x, y, z) = grid.cell_at(position)
  by_coordinates(grid, x, y, z, offset)
  has_places(grid, x, y, z)
  brings_one(grid.z, along_z, width * height, offset.z, x + width * y, z, 0)
  row_slides.one_after_another(along_x + along_y, along_z, position)
  if grid.z.reach(z + offset.z) is some(layer) {
    has_places(grid, x, y, layer)
    brings_one(grid.y, along_y, width, offset.y, x, y, layer)
    row_slides.one_after_another(along_x, along_y, grid.position(x, y, layer))
    if grid.y.reach(y + offset.y) is some(row) {
      has_places(grid, x, row, layer)
      brings_one(grid.x, along_x, 1, offset.x, 0, x, row + height * layer)
    }
  }
}
