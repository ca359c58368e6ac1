import /test/helpers/samples { mask_of }

test "a glider goes round both axes, and comes back" {
  grid = Grid { x: Axis(70, :wrap), y: Axis(7, :wrap) }
  glider = [1, 72, 140, 141, 142]
  var alive = mask_of(490, glider)
  for step in 1..=280 {
    alive = next_generation(alive, grid)
    if step == 4 { expect alive.positions() == [72, 143, 211, 212, 213] }
  }

  expect alive.positions() == glider
}
