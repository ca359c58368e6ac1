// Finds the least and the greatest of a list of ordinary integers.

import ../integers { Integer }
import ./batches { batches_end, map_batches }

// Whether these are the least and the greatest of the values from one position up to another.
pub spec fn are_extremes<T: Integer>(ends: (T, T), values: [T], start: Int, end: Int) -> Bool {
  0 <= start
    and end <= values.size
    and (every at in start..end { ends.0.widen() <= values[at].widen() <= ends.1.widen() })
    and (any at in start..end { values[at].widen() == ends.0.widen() })
    and any at in start..end { values[at].widen() == ends.1.widen() }
}

pub fn of_all<T: Integer>(values: [T]) -> (T, T)? {
  claim if result is some(ends) {
    are_extremes(ends, values, 0, values.size)
  } else {
    values.is_empty()
  }

  batches = map_batches(values.size, (start, end) => batch_extremes(values, start, end))
  var ends = try batches.first()
  for batch, (low, high) in batches {
    invariant are_extremes(ends, values, 0, batches_end(values.size, max(batch, 1)))

    if low.is_below(ends.0) { ends.0 = low }
    if ends.1.is_below(high) { ends.1 = high }
  }

  ends
}

simd fn batch_extremes<T: Integer>(values: [T], start: Size, end: Size) -> (T, T) {
  require start < end <= values.size
  claim are_extremes(result, values, start, end)

  var low = values[start], high = values[start]
  for at in start..end {
    value = values[at]
    low = if value.is_below(low) { value } else { low }
    high = if high.is_below(value) { value } else { high }
  }

  (low, high)
}
