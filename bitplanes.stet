// Exact arithmetic on long arrays of narrow integers, which are stored in bit planes.

pub module

import ./errors
import ./ranges

pub type PlaneCount = ranges.PlaneCount

pub type Error = errors.Error
pub type Range = ranges.Range
pub type Width = ranges.Width
