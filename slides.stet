// The one way in which bits move between positions. Any move on a grid is a few slides.

import masks

import ./machine { Output, Row, row_words, tile_size, zeros }

const all_ones = u64.max_value()

// Each period of positions is cut in two. Those before the cut read from one distance further on,
// and the rest from another. A side that has no distance takes the wall's bit.
pub data Slide { period: Size, cut: Size, before: Int?, after: Int? } where 0 < cut < period

// The positions that are before a slide's cut, in a form that gives any row of them quickly,
// however short the period is. A position's *phase* is how far into its period it lies.
pub type Stripes {
  pub readonly slide: Slide,
  first_word: u64,
  // The phase at which each word of the first row starts.
  phases: [Size; row_words],
}

pub fn Stripes.new(slide: Slide) -> Stripes {
  var phases = [Size(0); row_words]
  for at in 0..row_words { phases[at] = 64 * at % slide.period }

  Stripes { slide, first_word: masks.bitmask_x64(k => k % slide.period < slide.cut), phases }
}

// The row that starts at this phase.
inline fn Stripes.row(self, phase: Size) -> Row {
  var row = zeros
  for at in 0..row_words {
    sum = phase + @phases[at]
    row[at] = @word(if sum < @slide.period { sum } else { sum - @slide.period })
  }

  row
}

// What's left of this period's stripe, and then the first word again.
inline fn Stripes.word(self, phase: Int) -> u64 {
  ~shifted_up(all_ones, max(@slide.cut - phase, 0)) | shifted_up(@first_word, @slide.period - phase)
}

inline fn shifted_up(word: u64, count: Int) -> u64 {
  if 0 <= count < 64 { word <<% count } else { 0 }
}

// A plane to read from, whose batches have 2^batch_bits positions each. It's clear wherever it has
// no rows, so a constant needs none.
pub data Source { batches: [List<Row>], batch_bits: Size, is_inverted: Bool, wall: Bool }

// What the plane has from one position up to another, after each of the slides in turn.
pub fn Source.slid(self, slides: [Stripes], start: Size, end: Size) -> Output {
  tile_count = (end - start).ceil_div(tile_size)
  var rows = machine.room_for(tile_count)
  for tile in 0..tile_count { rows.push(@slid_row(slides, start + tile * tile_size)) }

  Output.of(rows, end - start)
}

simd fn Source.slid_row(self, slides: [Stripes], start: Int) -> Row {
  decreases slides.size

  stripes = slides.last() else return @row_from(start)
  (slide, earlier) = (stripes.slide, slides[..slides.size - 1])
  phase = start.floor_mod(slide.period)

  // If the period is long, most rows lie on one side of the cut.
  is_before = phase < slide.cut
  (near, far) = if is_before { (slide.before, slide.after) } else { (slide.after, slide.before) }
  var row = if near is some(distance) { @slid_row(earlier, start + distance) } else { @wall_row() }
  if phase + tile_size <= if is_before { slide.cut } else { slide.period } { return row }

  other = if far is some(distance) { @slid_row(earlier, start + distance) } else { @wall_row() }
  replace_where(edit row, stripes.row(phase), not is_before, other)
  row
}

inline fn Source.wall_row(self) -> Row { [word_of(@wall); row_words] }

inline fn word_of(bit: Bool) -> u64 {
  if bit { all_ones } else { 0 }
}

// Takes the other row's bits at the positions where the mask has this bit.
inline fn replace_where(edit row: Row, mask: Row, bit: Bool, other: Row) {
  for at in 0..row_words {
    kept = mask[at] ^ word_of(bit)
    row[at] = (kept & row[at]) | (~kept & other[at])
  }
}

// A row of the positions from this one on, which may be anywhere in a tile or a word.
inline fn Source.row_from(self, start: Int) -> Row {
  low = @row_with(start) else zeros
  high = @row_with(start + tile_size) else zeros
  (skipped, shift) = (start.floor_mod(tile_size) / 64, start.floor_mod(64))
  (seam, flip) = (row_words - 1 - skipped, word_of(@is_inverted))

  var row = zeros
  for at in 0..seam {
    row[at] = joined(low[skipped + at], low[skipped + at + 1], shift) ^ flip
  }

  row[seam] = joined(low[row_words - 1], high[0], shift) ^ flip
  for at in 0..skipped {
    row[seam + 1 + at] = joined(high[at], high[at + 1], shift) ^ flip
  }

  row
}

// The 64 bits that start this far into a pair of words.
inline fn joined(low: u64, high: u64, shift: Int) -> u64 {
  require 0 <= shift < 64

  (low >> shift) | ((high <<% 1) <<% (63 - shift))
}

inline fn Source.row_with(self, position: Int) -> read Row? {
  rows = try @batches.get(position >> @batch_bits)
  rows.get((position & ((1 << @batch_bits) - 1)) / tile_size)
}
