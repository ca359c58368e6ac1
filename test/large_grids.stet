// Checks neighbors and stencils on millions of cells in a built program, where the batches run on
// several cores, and where a stencil's memory can be measured.

import random

import bitplanes { Axis, Edge, Grid, Offset, Planes, Term }

import ./helpers/scripts { Mismatch, check_callers_at_once, peak_memory }

const size = 3 * 5 * 331 * 443

data TooMuchMemory { arrays: Int }

fn coordinate(axis: Axis, at: Int) -> Int? {
  match axis.edge {
    :wrap => at.floor_mod(axis.length)
    :nearest => at.clamp(0, axis.length - 1)
    :wall => if 0 <= at < axis.length { at } else { none }
  }
}

fn plain_neighbor(values: [i16], grid: Grid, position: Int, offset: Offset) -> Int? {
  (width, height) = (grid.x.length, grid.y.length)
  x = try coordinate(grid.x, position % width + offset.x)
  y = try coordinate(grid.y, position / width % height + offset.y)
  z = try coordinate(grid.z, position / width / height + offset.z)
  Int(values[x + width * (y + height * z)])
}

fn cube() -> List<Term> {
  List.filled_by(125, n => Term(Offset(n % 5 - 2, n / 5 % 5 - 2, n / 25 - 2), 2 * (n % 4) - 3))
}

fn grid_of(lengths: [Int; 3], edges: [Edge; 3]) -> Grid {
  Grid {
    x: Axis(lengths[0], edges[0]),
    y: Axis(lengths[1], edges[1]),
    z: Axis(lengths[2], edges[2]),
  }
}

// This has to run before anything else raises the peak.
fn check_memory(array: Planes) {
  before = peak_memory()
  _ = array.stencil(grid_of([331, 443, 15], [:wrap, :nearest, :wall]), cube()).total()
  arrays = (peak_memory() - before) / (array.plane_count() * size / 8)
  Console.print("{cube().size} terms took the memory of {arrays} arrays")
  if arrays > 25 { fail TooMuchMemory { arrays } }
}

fn check_values(values: [i16], array: Planes, grid: Grid) {
  wall = 5000
  far = Offset(-grid.x.length / 2, grid.y.length / 3, -grid.z.length / 4)
  for offset in [Offset(1, -1, 1), far] {
    expected = List.filled_by(size, at => plain_neighbor(values, grid, at, offset) else wall)
    moved = array.neighbors(grid, offset, wall)
    if moved.to_list<Int>() != expected or moved.total() != expected.sum() {
      fail Mismatch { operation: "neighbors on {grid}" }
    }
  }

  terms = cube()
  sums = array.stencil(grid, terms, wall)
  for at in 0..size by 101 {
    expected =
      terms.sum(term => term.weight * (plain_neighbor(values, grid, at, term.offset) else wall))
    if sums.get(at) != expected { fail Mismatch { operation: "stencil on {grid}" } }
  }
}

fn main() {
  var rng = random.new(1)
  values = List.filled_by(size, _ => i16(rng.below(2048) - 1000))
  array = Planes.pack(values)
  check_memory(array)

  // Wrapping loses no value.
  torus = grid_of([331, 443, 15], [:wrap; 3])
  check_callers_at_once(array, 32, n => array.stencil(torus, [Term(Offset(n, -n, 1), n)]))

  for lengths in [[331, 443, 15], [3, 5, 331 * 443], [331 * 443, 3, 5]] {
    for turn in 0..3 {
      edges = [Edge.all[turn], Edge.all[(turn + 1) % 3], Edge.all[(turn + 2) % 3]]
      check_values(values, array, grid_of(lengths, edges))
    }
  }
}
