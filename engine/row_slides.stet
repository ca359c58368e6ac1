// The one way in which bits move between positions. Any move on a grid is a few slides.

part proofs/row_slides

import masks

import ./machine { Output, Row, row_has, row_words, rows_have, tile_size, zeros }

const all_ones = u64.max_value()

// Each period of positions is cut in two. Those before the cut read from one distance further on,
// and the rest from another. A side that has no distance takes the wall's bit.
pub data Slide { period: Size, cut: Size, before: Int?, after: Int? } where 0 < cut < period

pub fn Slide.has_wall(self) -> Bool { @before is none or @after is none }

// How far into its period a position lies.
pub spec fn Slide.phase_of(self, position: Int) -> Int {
  opaque

  claim 0 <= result < @period

  position.floor_mod(@period)
}

pub spec fn Slide.is_before(self, position: Int) -> Bool { @phase_of(position) < @cut }

// Where a position's bit comes from, or none if it's the wall's.
pub spec fn Slide.origin(self, position: Int) -> Int? {
  distance = try if @is_before(position) { @before } else { @after }
  position + distance
}

// The same, after each of the slides in turn.
pub spec fn origin_after(slides: [Slide], position: Int) -> Int? {
  claim if result is none {
    any slide in slides { slide.has_wall() }
  }

  last = slides.last() else return position
  origin_after(slides[..slides.size - 1], try last.origin(position))
}

// Whether each of this many positions reads one of them, or else the wall.
pub spec fn Slide.stays_in(self, size: Int) -> Bool {
  opaque

  every position in 0..size {
    if @origin(position) is some(origin) { 0 <= origin < size }
  }
}

// The positions that are before a slide's cut, in a form that gives any row of them quickly,
// however short the period is.
pub type Stripes {
  pub readonly slide: Slide,
  first_word: u64,
  // The phase at which each word of the first row starts.
  phases: [Size; row_words],
}
  claim every k in 0..64 { has_bit(@first_word, k) == @slide.is_before(k) }
  claim every at, phase in @phases { phase == @slide.phase_of(64 * at) }

pub fn Stripes.new(slide: Slide) -> Stripes {
  claim result.slide == slide

  var phases = [Size(0); row_words]
  for at in 0..row_words { phases[at] = 64 * at % slide.period }

  Stripes { slide, first_word: masks.bitmask_x64(k => k % slide.period < slide.cut), phases }
}

// The row that starts at this phase.
inline fn Stripes.row(self, phase: Size) -> Row {
  proved require phase < @slide.period
  claim every at in 0..tile_size { row_has(result, at) == @slide.is_before(phase + at) }

  var row = zeros
  for at in 0..row_words {
    invariant every done in 0..at { @slide.is_word(row[done], phase + 64 * done) }

    sum = phase + @phases[at]
    word_phase = if sum < @slide.period { sum } else { sum - @slide.period }
    row[at] = @word(word_phase)
    proof words_repeat(@slide, row[at], phase, 64 * at, word_phase)
  }

  row
}

// What's left of this period's stripe, and then the first word again.
inline fn Stripes.word(self, phase: Int) -> u64 {
  proved require 0 <= phase < @slide.period
  claim @slide.is_word(result, phase)

  past_stripe = shifted_up(all_ones, max(@slide.cut - phase, 0))
  later = shifted_up(@first_word, @slide.period - phase)
  prove every k in 0..64 {
    has_bit(~past_stripe | later, k) == @slide.is_before(phase + k)
  } by {
    phases_repeat(@slide, phase + k)
  }

  ~past_stripe | later
}

inline fn shifted_up(word: u64, count: Int) -> u64 {
  proved require count >= 0
  claim every k in 0..64 { has_bit(result, k) == has_bit(word, k - count) }

  if 0 <= count < 64 { word <<% count } else { 0 }
}

// A plane to read from, whose batches have 2^batch_bits positions each. It's clear wherever it has
// no rows, so a constant needs none.
pub data Source { batches: [List<Row>], batch_bits: Size, is_inverted: Bool, wall: Bool }
  where 16 <= batch_bits <= 18

pub spec fn Source.stores(self, position: Int) -> Bool {
  opaque

  step = 1 << @batch_bits
  position >= 0 and @batches.get(position / step) is some(rows) and rows_have(rows, position % step)
}

// The bit that comes from a position, or from the wall.
pub spec fn Source.bit(self, origin: Int?) -> Bool {
  if origin is some(position) { @stores(position) != @is_inverted } else { @wall }
}

pub spec fn Source.bit_after(self, slides: [Stripes], position: Int) -> Bool {
  opaque

  @bit(origin_after(slides.map(stripes => stripes.slide), position))
}

// What the plane has from one position up to another, after each of the slides in turn.
pub fn Source.slid(self, slides: [Stripes], start: Size, end: Size) -> Output {
  claim result.is_complete(end - start) and result.dropped.is_empty()
  claim every position in start..end {
    rows_have(result.rows, position - start) == @bit_after(slides, position)
  }

  tile_count = (end - start).ceil_div(tile_size)
  var rows = machine.room_for(tile_count)
  for tile in 0..tile_count {
    invariant rows.size == tile
    invariant every done, row in rows { @is_slid(row, slides, start + done * tile_size) }

    rows.push(@slid_row(slides, start + tile * tile_size))
  }

  Output.of(rows, end - start)
}

simd fn Source.slid_row(self, slides: [Stripes], start: Int) -> Row {
  decreases (slides.size, 0)
  claim @is_slid(result, slides, start)

  stripes = slides.last() else return @row_from(start)
  (slide, earlier) = (stripes.slide, slides[..slides.size - 1])
  phase = start.floor_mod(slide.period)
  prove phase == slide.phase_of(start)

  // If the period is long, most rows lie on one side of the cut.
  is_before = phase < slide.cut
  (near, far) = if is_before { (slide.before, slide.after) } else { (slide.after, slide.before) }
  var row = @side_row(earlier, start, near)
  if phase + tile_size <= if is_before { slide.cut } else { slide.period } {
    proof has_one_side(self, row, slides, start)
    return row
  }

  spec near_row = row
  other = @side_row(earlier, start, far)
  replace_where(edit row, stripes.row(phase), not is_before, other)
  proof has_both_sides(self, row, near_row, other, slides, start)
  row
}

inline fn Source.side_row(self, earlier: [Stripes], start: Int, side: Int?) -> Row {
  decreases (earlier.size, 1)
  claim @is_side(result, earlier, start, side)

  // allow(deep-input): it goes one level deeper for each slide, and a pass has few.
  if side is some(distance) {
    @slid_row(earlier, start + distance)
  } else {
    [word_of(@wall); row_words]
  }
}

inline fn word_of(bit: Bool) -> u64 {
  if bit { all_ones } else { 0 }
}

// Takes the other row's bits at the positions where the mask has this bit.
inline fn replace_where(edit row: Row, mask: Row, bit: Bool, other: Row) {
  claim every at in 0..tile_size {
    row_has(row, at)
      == if row_has(mask, at) == bit { row_has(other, at) } else { row_has(old row, at) }
  }

  for at in 0..row_words {
    kept = mask[at] ^ word_of(bit)
    row[at] = (kept & row[at]) | (~kept & other[at])
  }
}

// A row of the positions from this one on, which may be anywhere in a tile or a word.
inline fn Source.row_from(self, start: Int) -> Row {
  claim every at in 0..tile_size { row_has(result, at) == @bit(start + at) }

  low = @row_with(start) else zeros
  high = @row_with(start + tile_size) else zeros
  window(low, high, start.floor_mod(tile_size), @is_inverted)
}

// The row that starts this far into a pair of rows.
inline fn window(low: Row, high: Row, start: Size, is_inverted: Bool) -> Row {
  require start < tile_size
  claim every at in 0..tile_size {
    row_has(result, at) == (pair_has(low, high, start + at) != is_inverted)
  }

  (skipped, shift) = (start / 64, start % 64)
  (seam, flip) = (row_words - 1 - skipped, word_of(is_inverted))

  var row = zeros
  for at in 0..seam {
    row[at] = joined(low[skipped + at], low[skipped + at + 1], shift) ^ flip
  }

  row[seam] = joined(low[row_words - 1], high[0], shift) ^ flip
  for at in 0..skipped {
    row[seam + 1 + at] = joined(high[at], high[at + 1], shift) ^ flip
  }

  prove every at in 0..tile_size {
    row_has(row, at) == (pair_has(low, high, start + at) != is_inverted)
  } by {
    pair_word_has(low, high, skipped + at / 64, shift, is_inverted, at % 64)
  }

  row
}

// The 64 bits that start this far into a pair of words.
inline fn joined(low: u64, high: u64, shift: Int) -> u64 {
  require 0 <= shift < 64
  claim every k in 0..64 {
    has_bit(result, k)
      == if shift + k < 64 { has_bit(low, shift + k) } else { has_bit(high, shift + k - 64) }
  }

  (low >> shift) | ((high <<% 1) <<% (63 - shift))
}

inline fn Source.row_with(self, position: Int) -> read Row? {
  claim every at in 0..tile_size {
    (result is some(row) and row_has(row, at))
      == @stores(position - position.floor_mod(tile_size) + at)
  }

  rows = try @batches.get(position >> @batch_bits)
  rows.get((position & ((1 << @batch_bits) - 1)) / tile_size)
}
