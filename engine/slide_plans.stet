// Plans the slides that bring each cell of a grid its neighbor. bundles/sliding.stet then applies
// them to a bundle, and row_slides.stet to each row of a plane.

part of grids

// Gives each cell its neighbor's bits, or the lowest bits of `wall`.
internal fn Grid.moved(self, bits: Bundle, offset: Offset, wall: i128) -> Bundle {
  proved require @fits(bits.size)
  claim result.size == bits.size and result.wires.size == bits.wires.size
  claim every position in 0..bits.size {
    result.number(position) == bits.number_from(@neighbor(position, offset), wall)
  }

  if @is_empty() or @walls_all(offset) { return Bundle.constant(bits.size, wall, bits.wires.size) }

  along_x = @x.slides(1, offset.x)
  along_y = @y.slides(@x.length, offset.y)
  along_z = @z.slides(@x.length * @y.length, offset.z)
  proof {
    row_slides.stay_in_periods(along_x, @x.length, @y.length * @z.length)
    row_slides.stay_in_periods(along_y, @x.length * @y.length, @z.length)
  }

  prove every position in 0..bits.size {
    origin_after(along_x + along_y + along_z, position) == @neighbor(position, offset)
  } by {
    axes_combine(self, offset, along_x, along_y, along_z, position)
  }

  bits.slid(along_x + along_y + along_z, wall)
}

// The axis's cells are `stride` positions apart.
fn Axis.slides(self, stride: Size, offset: Int) -> List<Slide> {
  proved require stride > 0 and @length > 0 and not @walls_all(offset)
  claim @is_moved_by(result, stride, offset)
  claim every slide in result { slide.keeps_to(@length * stride) }

  if @edge is :nearest { return @slides_to_nearest(stride, offset) }

  distance = if @edge is :wrap { offset.floor_mod(@length) } else { offset }
  if distance == 0 { return [] }

  otherwise: Int? = if @edge is :wrap { distance - @length } else { none }
  slide = @slide(stride, distance, otherwise)
  proof moves_at_once(self, slide, stride, offset, distance, otherwise)
  [slide]
}

// Each cell reads the one `distance` cells on, or if that's off the grid, the one `otherwise` on.
fn Axis.slide(self, stride: Size, distance: Int, otherwise: Int?) -> Slide {
  proved require stride > 0 and 0 < distance.abs() < @length
  proved require (otherwise else 0) == 0 or (distance > 0 and otherwise == distance - @length)
  claim @is_slide(result, stride, distance, otherwise) and result.keeps_to(@length * stride)

  period = @length * stride
  (inside, outside) = (distance * stride, otherwise.map(cells => cells * stride))
  if distance > 0 {
    Slide { period, cut: period - inside, before: inside, after: outside }
  } else {
    Slide { period, cut: -inside, before: outside, after: inside }
  }
}

// A cell that would read past the edge keeps its value, so that has to be the edge's already. Each
// slide doubles the cells that have it, which lets the next go twice as far.
fn Axis.slides_to_nearest(self, stride: Size, offset: Int) -> List<Slide> {
  proved require stride > 0 and @length > 0 and @edge is :nearest
  claim @is_moved_by(result, stride, offset)
  claim every slide in result { slide.keeps_to(@length * stride) }

  // At the axis's far end, every cell has reached the edge.
  goal = offset.clamp(1 - @length, @length - 1)
  var planned = List<Slide>(), done = 0
  while done != goal {
    decreases (goal - done).abs()

    // Each cell has its neighbor at the offset `done`.
    invariant min(goal, 0) <= done <= max(goal, 0) and @is_moved_by(planned, stride, done)

    distance = (goal - done).clamp(-1 - done.abs(), 1 + done.abs())
    next = @slide(stride, distance, 0)
    proof goes_further(self, planned, next, stride, done, distance)
    planned.push(next)
    done += distance
  }

  planned
}
