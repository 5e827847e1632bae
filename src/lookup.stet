// Tables of measurements, read along straight lines between their rows.
import ./quantity { Finite, NonNegative }

// Rows of a position and the value there, such as a height and the current at that height.
pub type Table = List<(Finite, NonNegative)>
  where it.size >= 2 and is_rising(it, row => row.0),
    "needs two rows or more, with the first column rising"

pub fn is_rising<T>(rows: [T], key: fn(T) -> F64) -> Bool {
  for at in 1..rows.size {
    if not (key(rows[at - 1]) < key(rows[at])) { return false }
  }

  true
}

// Returns the row that starts the interval holding `position`, and how far through that interval
// it is, from 0 to 1. A position beyond either end of the table is placed at that end.
pub inline fn locate<T>(rows: [T], position: F64, key: fn(T) -> F64) -> (Int, F64) {
  require rows.size >= 2

  at = rows[1..rows.size - 1].partition_point(row => key(row) <= position)
  (low, high) = (key(rows[at]), key(rows[at + 1]))
  (at, ((position - low) / (high - low)).clamp(0.0, 1.0))
}

pub fn blend(from: F64, to: F64, share: F64) -> F64 { from + (to - from) * share }

pub fn value_at(rows: Table, position: F64) -> F64 {
  (at, share) = locate(rows, position, row => row.0)

  // Blending all the way can round to just past the row, and so make a tide faster than its table.
  if share == 1.0 { rows[at + 1].1 } else { blend(rows[at].1, rows[at + 1].1, share) }
}

pub fn start(rows: Table) -> F64 { rows[0].0 }
pub fn end(rows: Table) -> F64 { rows[rows.size - 1].0 }

test "a table is read between its rows, and holds its end values beyond them" {
  rows: Table = [(0.0, 10.0), (2.0, 20.0), (6.0, 0.0)]
  for (position, value) in [
    (-1.0, 10.0),
    (0.0, 10.0),
    (1.0, 15.0),
    (2.0, 20.0),
    (5.0, 5.0),
    (6.0, 0.0),
    (9.0, 0.0),
  ] {
    expect value_at(rows, position) == value
  }
}

test "a table gives exactly its rows' values, and never overshoots between them" (
  first: u8,
  second: u8,
  through: u8,
) {
  (from, to) = (F64(first) / 10.0, F64(second) / 10.0)
  rows: Table = [(0.0, from), (255.0, to)]
  expect value_at(rows, 0.0) == from and value_at(rows, 255.0) == to
  expect min(from, to) <= value_at(rows, F64(through)) <= max(from, to)
}

test "a table must have two rows or more, in order" {
  expect Table.of([(0.0, 1.0)]) is none
  expect Table.of([(0.0, 1.0), (0.0, 2.0)]) is none
  expect Table.of([(1.0, 1.0), (0.0, 2.0)]) is none
}
