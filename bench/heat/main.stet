// Lets heat flow on ten million cells, and logs how long the steps took.

import random

import bitplanes { Axis, Grid, Offset, Planes, Term }

const step_count = 100

// One step on an insulated plate. README.md shows this function.
fn next_heat(heat: Planes, width: Int, height: Int) -> Planes {
  // No heat is lost or made, no cell leaves the range, and the planes don't grow.
  claim if succeeds {
    result.size() == heat.size() and result.total() == heat.total() and result.range == heat.range
  }

  plate = Grid { x: Axis(width, :nearest), y: Axis(height, :nearest) }
  sides = [Offset(1, 0), Offset(-1, 0), Offset(0, 1), Offset(0, -1)]
  terms = [Term(Offset(0, 0), 4)] + sides.map(side => Term(side, 1))
  heat.stencil(plate, terms).divided_to_nearest(8)
}

fn main() {
  (width, height) = (4000, 2500)
  var rng = random.new(1)
  var heat = Planes.pack(List.filled_by(width * height, _ => u16(rng.below(2048))))
  (total, start) = (heat.total(), Clock.monotonic())
  for _ in 0..step_count { heat = next_heat(heat, width, height) }

  Console.print("the total went from {total} to {heat.total()}")
  Log.line("{step_count} steps took {Clock.monotonic() - start}")
}
