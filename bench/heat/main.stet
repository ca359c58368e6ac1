// Times both of the README's steps of heat flow on an insulated plate of ten million cells.

import random

import bitplanes { Axis, Grid, Offset, Planes, Term }

import /recipes/heat { next_heat }

const width = 4000
const height = 2500
const step_count = 100

// This rounds each cell by itself, so it doesn't keep the total.
fn leaky_step(plate: Planes) -> Planes {
  sides = [Offset(1, 0), Offset(-1, 0), Offset(0, 1), Offset(0, -1)]
  terms = [Term(Offset(0, 0), 4)] + sides.map(offset => Term(offset, 1))
  grid = Grid { x: Axis(width, :nearest), y: Axis(height, :nearest) }
  plate.stencil(grid, terms).divided_to_nearest(8)
}

fn time_steps<E>(name: Str, start: Planes, step: fn(Planes) -> Planes fails E) fails E {
  var plate = start
  began = Clock.monotonic()
  for _ in 0..step_count { plate = step(plate) }

  Console.print("{name}: the total went from {start.total()} to {plate.total()}")
  Log.line("{step_count} steps took {Clock.monotonic() - began}")
}

fn main() {
  var rng = random.new(1)
  start = Planes.pack(List.filled_by(width * height, _ => u16(rng.below(2048))))
  time_steps("next_heat", start, plate => next_heat(plate, width, height))
  time_steps("leaky_step", start, leaky_step)
}
