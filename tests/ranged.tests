import bitplanes { Planes, Range }

type Cell = Int where 0 <= it <= 31

test "a list of a ranged type is packed, and comes back in that type" {
  cells: List<Cell> = [20, 7, 31]
  array = Planes.pack(cells)
  expect array.range == Range(7, 31) and array.total() == 58
  expect array.to_list<Cell>() == cells
}

test "so is a list of sizes" {
  sizes: List<Size> = [20, 7, 31]
  array = Planes.pack(sizes)
  expect array.range == Range(7, 31) and array.total() == 58
  expect array.to_list<Size>() == sizes
}
