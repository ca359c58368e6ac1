// How planes are laid out in memory, and how the work on them is shared among cores.

import parallel

import ./ranges { PlaneCount }
import ./rows { Row, both, inverted, is_clear, ones, row_words, tile_size, zeros }

// A core takes this many tiles at a time. Each batch is a list of its own, which is still in that
// core's cache from being zeroed when it's filled.
pub const batch_tiles = 128
pub const batch_size = batch_tiles * tile_size

// Unsigned numbers, in tiles of 1,024. A tile's rows are side by side, lowest bit first, so that an
// operation reads and writes memory in order. The last tile is padded with zeros.
pub type Tiles {
  pub readonly size: Size,
  pub readonly plane_count: PlaneCount,
  batches: Frozen<List<List<Row>>>,
}

// Room for the planes that an operation needs along the way. Two 64-bit ranges together can span 65
// bits.
pub type Buffer = [Row; 65]

// Each tile of a batch gets these as the one before it left them.
pub data Scratch { left: Buffer, right: Buffer, work: Buffer }

// Calls fill with each tile's index and its rows, which start as zeros. Whatever it writes in the
// padding is cleared.
pub inline fn Tiles.build(
  size: Size,
  plane_count: PlaneCount,
  fill: pure fn(Size, edit [Row], edit Scratch),
) -> Tiles {
  batch_count = if plane_count > 0 { size.ceil_div(batch_size) } else { 0 }
  batches = parallel.filled_by(batch_count, number => {
    count = min(size - number * batch_size, batch_size)
    var batch = List.filled(count.ceil_div(tile_size) * plane_count, zeros)
    var scratch = Scratch { left: [zeros; 65], right: [zeros; 65], work: [zeros; 65] }
    for at in 0..count.ceil_div(tile_size) {
      fill(number * batch_tiles + at, edit batch.chunk(at, plane_count), edit scratch)
    }

    for edit row in batch[count / tile_size * plane_count..] {
      rows.keep_first(edit row, count % tile_size)
    }

    batch
  })

  Tiles { size, plane_count, batches: Frozen.of(batches) }
}

// Tiles are read in order, so this also starts to fetch a later one while the caller computes.
pub fn Tiles.tile(self, index: Size) -> [Row] {
  if @plane_count == 0 { return [] }
  batch = @batches.value[index / batch_tiles][..]
  ahead = (index % batch_tiles + 2) * @plane_count
  for at in ahead..min(ahead + @plane_count, batch.size) { batch.prefetch(at) }
  batch.chunk(index % batch_tiles, @plane_count)
}

// One plane's bits for the 64 positions from `at * 64` on.
pub fn Tiles.word(self, plane: Size, at: Size) -> u64 {
  require plane < @plane_count

  index = at / row_words
  @batches.value[index / batch_tiles][index % batch_tiles * @plane_count + plane][at % row_words]
}

pub fn Tiles.number_at(self, position: Size) -> u64 {
  require position < @size

  var number: u64 = 0
  for plane in 0..@plane_count {
    number |= ((@word(plane, position / 64) >> (position % 64)) & 1) << plane
  }

  number
}

// The sum of all the numbers, from a count of each plane's bits.
pub fn Tiles.total(self) -> i128 {
  parallel.map(@batches.value, batch => batch_total(batch, @plane_count)).sum()
}

simd fn batch_total(batch: [Row], plane_count: PlaneCount) -> i128 {
  var counts = [0; 64]
  for tile in batch.chunks(plane_count) {
    for plane, row in tile { counts[plane] += rows.count_ones(row) }
  }

  var total: i128 = 0
  for plane in 0..plane_count { total += i128(counts[plane]) << plane }
  total
}

// The least and the greatest of the numbers.
pub fn Tiles.extremes(self) -> (u64, u64)? {
  if @size == 0 { return none }
  if @plane_count == 0 { return (0, 0) }

  batches = parallel.filled_by(@size.ceil_div(batch_size), index => @batch_extremes(index))
  (try batches.map(ends => ends.0).min(), try batches.map(ends => ends.1).max())
}

// From the top plane down, it narrows the positions that could still be a tile's least or greatest.
simd fn Tiles.batch_extremes(self, batch: Size) -> (u64, u64) {
  var least = u64.max_value(), greatest: u64 = 0
  for index in batch * batch_tiles..min((batch + 1) * batch_tiles, @size.ceil_div(tile_size)) {
    var present = ones
    if index == @size / tile_size { rows.keep_first(edit present, @size % tile_size) }

    var lowest = present, highest = present, low: u64 = 0, high: u64 = 0
    for plane, row in reverse @tile(index) {
      clear = both(lowest, inverted(row))
      if is_clear(clear) { low |= u64(1) << plane } else { lowest = clear }

      set = both(highest, row)
      if not is_clear(set) {
        high |= u64(1) << plane
        highest = set
      }
    }

    least = min(least, low)
    greatest = max(greatest, high)
  }

  (least, greatest)
}
