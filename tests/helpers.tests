// What the tests that go through the public functions have in common. The slow models are built on
// these, so they use none of the package's own code.

import crowds { Blended }

// Each line is a row, with commas between its cells.
pub fn rows_of(lines: [Str]) -> List<List<Text>> {
  lines.map(line => line.split(',').map(cell => "{cell}"))
}

// Whether these are the columns' distortions. Any but 0 may be out by a rounding error.
pub fn loses(blended: Blended, shares: [F64]) -> Bool {
  if blended.distortions.size != shares.size { return false }
  for at, share in shares {
    found = blended.distortions[at]
    is_right = if share == 0.0 { found == 0.0 } else { (found - share).abs() < 1e-12 }
    if not is_right { return false }
  }

  true
}

pub fn mean(values: [F64]) -> F64 { values.sum() / F64(values.size) }

pub fn width(values: [F64]) -> F64 { (values.max() else 0.0) - (values.min() else 0.0) }

pub fn squared_error(values: [F64]) -> F64 {
  middle = mean(values)
  values.sum(value => (value - middle).powi(2))
}
