// Plays the Game of Life on ten million cells, and logs how long the steps took.

import random

import bitplanes { Axis, Grid, Mask, Offset, Planes, Term }

const width = 4000
const height = 2500
const step_count = 100

fn next_generation(alive: Mask, grid: Grid) -> Mask {
  var around = List<Term>()
  for y in -1..=1 {
    for x in -1..=1 {
      if x != 0 or y != 0 { around.push(Term(Offset(x, y), 1)) }
    }
  }

  counts = alive.to_planes().stencil(grid, around)
  has_two = counts.equal_to(Planes.filled(alive.size(), 2))
  has_three = counts.equal_to(Planes.filled(alive.size(), 3))
  has_three.union(alive.intersection(has_two))
}

fn main() {
  grid = Grid { x: Axis(width, :wrap), y: Axis(height, :wrap) }
  var rng = random.new(1)
  cells = Planes.pack(List.filled_by(width * height, _ => u8(rng.below(2))))
  var alive = cells.equal_to(Planes.filled(cells.size(), 1))

  start = Clock.monotonic()
  for _ in 0..step_count { alive = next_generation(alive, grid) }

  Console.print("{alive.count()} cells are alive")
  Log.line("{step_count} steps took {Clock.monotonic() - start}")
}
