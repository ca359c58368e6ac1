// Why a row at a time gives what sliding each position would.

part of row_slides

// Whether a word has the stripes from this position on.
spec fn Slide.is_word(self, word: u64, start: Int) -> Bool {
  every k in 0..64 { has_bit(word, k) == @is_before(start + k) }
}

spec fn Source.is_slid(self, row: Row, slides: [Stripes], start: Int) -> Bool {
  every at in 0..tile_size { row_has(row, at) == @bit_after(slides, start + at) }
}

// Whether a row has what its positions would if they were all on one side of a slide's cut.
spec fn Source.is_side(self, row: Row, earlier: [Stripes], start: Int, side: Int?) -> Bool {
  every at in 0..tile_size {
    row_has(row, at)
      == if side is some(distance) { @bit_after(earlier, start + distance + at) } else { @wall }
  }
}

spec fn pair_has(low: Row, high: Row, position: Int) -> Bool {
  if position < tile_size { row_has(low, position) } else { row_has(high, position - tile_size) }
}

spec fn word_in(low: Row, high: Row, at: Int) -> u64 {
  low.get(at) else high.get(at - row_words) else 0
}

spec fn pair_word(low: Row, high: Row, at: Int, shift: Int, flip: u64) -> u64 {
  require 0 <= shift < 64

  joined(word_in(low, high, at), word_in(low, high, at + 1), shift) ^ flip
}

proof fn pair_word_has(low: Row, high: Row, at: Int, shift: Int, is_inverted: Bool, k: Int) {
  require 0 <= at < 2 * row_words - 1, 0 <= shift < 64, 0 <= k < 64
  claim has_bit(pair_word(low, high, at, shift, word_of(is_inverted)), k)
    == (pair_has(low, high, 64 * at + shift + k) != is_inverted)
}

pub proof fn has_phase(slide: Slide, position: Int, periods: Int, phase: Int) {
  require position == periods * slide.period + phase, 0 <= phase < slide.period
  claim slide.phase_of(position) == phase
}

proof fn phases_add(slide: Slide, a: Int, b: Int) {
  sum = slide.phase_of(a) + slide.phase_of(b)

  claim slide.phase_of(a + b) == if sum < slide.period { sum } else { sum - slide.period }

  periods = a.floor_div(slide.period) + b.floor_div(slide.period)
  prove a + b == periods * slide.period + sum
  if sum >= slide.period { has_phase(slide, a + b, periods + 1, sum - slide.period) }
}

proof fn phases_repeat(slide: Slide, position: Int) {
  require position >= 0
  claim slide.phase_of(position)
    == if position < slide.period { position } else { slide.phase_of(position - slide.period) }
}

proof fn words_repeat(slide: Slide, word: u64, start: Int, distance: Int, phase: Int) {
  sum = start + slide.phase_of(distance)

  require 0 <= start < slide.period, slide.is_word(word, phase)
  require phase == if sum < slide.period { sum } else { sum - slide.period }

  claim slide.is_word(word, start + distance)

  phases_repeat(slide, start)
  phases_add(slide, start, distance)
  prove every k in 0..64 {
    slide.phase_of(phase + k) == slide.phase_of(start + distance + k)
  } by {
    phases_add(slide, phase, k)
    phases_add(slide, start + distance, k)
  }
}

proof fn last_slide(source: Source, slides: [Stripes], position: Int) {
  require slides.size > 0
  claim source.bit_after(slides, position)
    == if slides[slides.size - 1].slide.origin(position) is some(origin) {
      source.bit_after(slides[..slides.size - 1], origin)
    } else {
      source.wall
    }
}

proof fn has_one_side(source: Source, row: Row, slides: [Stripes], start: Int) {
  require slides.size > 0

  (slide, earlier) = (slides[slides.size - 1].slide, slides[..slides.size - 1])

  require source.is_side(
    row,
    earlier,
    start,
    if slide.is_before(start) { slide.before } else { slide.after },
  )
  require slide.phase_of(start) + tile_size
    <= if slide.is_before(start) { slide.cut } else { slide.period }

  claim source.is_slid(row, slides, start)

  prove every at in 0..tile_size { row_has(row, at) == source.bit_after(slides, start + at) } by {
    last_slide(source, slides, start + at)
  }
}

proof fn has_both_sides(
  source: Source,
  row: Row,
  near: Row,
  far: Row,
  slides: [Stripes],
  start: Int,
) {
  require slides.size > 0

  (slide, earlier) = (slides[slides.size - 1].slide, slides[..slides.size - 1])
  before = if slide.is_before(start) { near } else { far }
  after = if slide.is_before(start) { far } else { near }

  require source.is_side(before, earlier, start, slide.before),
    source.is_side(after, earlier, start, slide.after)
  require every at in 0..tile_size {
    row_has(row, at)
      == if slide.is_before(slide.phase_of(start) + at) {
        row_has(before, at)
      } else {
        row_has(after, at)
      }
  }

  claim source.is_slid(row, slides, start)

  phase = slide.phase_of(start)
  prove every at in 0..tile_size { row_has(row, at) == source.bit_after(slides, start + at) } by {
    last_slide(source, slides, start + at)
    phases_add(slide, start, at)
    phases_add(slide, phase, at)
  }
}

pub proof fn one_after_another(first: [Slide], second: [Slide], position: Int) {
  decreases second.size
  claim origin_after(first + second, position)
    == if origin_after(second, position) is some(origin) {
      origin_after(first, origin)
    } else {
      none
    }

  if second.last() is some(last) and last.origin(position) is some(origin) {
    one_after_another(first, second[..second.size - 1], origin)
  }
}

pub proof fn all_stay_in(slides: [Slide], size: Int, position: Int) {
  require 0 <= position < size, every slide in slides { slide.stays_in(size) }
  decreases slides.size
  claim if origin_after(slides, position) is some(origin) { 0 <= origin < size }

  if slides.last() is some(last) and last.origin(position) is some(origin) {
    all_stay_in(slides[..slides.size - 1], size, origin)
  }
}

// Whether it has this period, and no position reads from another.
pub spec fn Slide.keeps_to(self, period: Int) -> Bool {
  @period == period and 0 <= (@before else 0) <= period - @cut and -@cut <= (@after else 0) <= 0
}

pub proof fn stay_in_periods(slides: [Slide], period: Int, count: Int) {
  require every slide in slides { slide.keeps_to(period) }
  claim every slide in slides { slide.stays_in(period * count) }
}
