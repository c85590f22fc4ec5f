// Reduces large matrices in two orders, which have to give the right answers in like times. It's
// too slow without the optimizer, so test/orders.sh runs it.
import meataxe { Field, Matrix }
import random { Rng }
import ./twins { expect_like_times }
import ./wrong { Wrong }

// Has a row for each pair, with a 1 in its two points' columns.
fn matrix_of_pairs(field: Field, points: Size, pairs: [(Int, Int)]) -> Matrix {
  var matrix = Matrix.zero(field, pairs.size, points)
  for row, (a, b) in pairs {
    matrix.set(row, a, 1)
    matrix.set(row, b, 1)
  }

  matrix
}

fn try_pairs() {
  by_last = List.filled_by(1000, b => List.filled_by(b, a => (Int(a), Int(b)))).flatten()
  by_first = by_last.sorted()
  for (field, rank) in [(Field.gf2, 999), (:gf3, 1000)] {
    (matrix, twin) = (matrix_of_pairs(field, 1000, by_last), matrix_of_pairs(field, 1000, by_first))
    expect_like_times("the pairs' rank over {field}", matrix, twin, m => m.rank() == rank)
    if field is not :gf2 { continue }

    reduced = Matrix.filled_by(:gf2, 999, 1000, (r, c) => Int(c == r or c == 999))
    expect_like_times("the pairs' echelon form", matrix, twin, m => m.echelon_form() == reduced)

    ones = Matrix.filled_by(:gf2, 1, 1000, (_, _) => 1)
    (wide, wide_twin) = (matrix.transposed(), twin.transposed())
    expect_like_times("the pairs' null space", wide, wide_twin, m => m.null_space() == ones)
  }
}

fn try_runs_of_rows() {
  matrix = Matrix.filled_by(:gf3, 1_000_000, 1000, (r, c) => Int(c == 37 * (r / 1000) % 1000))
  twin = Matrix.filled_by(:gf3, 1_000_000, 1000, (r, c) => Int(c == 37 * r % 1000))
  expect_like_times("the rank of runs of rows", matrix, twin, m => m.rank() == 1000)
}

fn try_runs_of_columns() {
  matrix = Matrix.filled_by(:gf13, 1000, 1_000_000, (r, c) => Int(r == c / 1000))
  twin = Matrix.filled_by(:gf13, 1000, 1_000_000, (r, c) => Int(r == c % 1000))
  expect_like_times("the rank of runs of columns", matrix, twin, m => m.rank() == 1000)
}

// How many rows of a tall matrix go by before its span grows again.
type Spacing = even | growing | shrinking | mostly_first

fn rows_at_dimension(spacing: Spacing, dimension: Int, rank: Size) -> Size {
  match spacing {
    :even => 300
    :growing => 1 + dimension
    :shrinking => rank - dimension
    :mostly_first => 1 + 30_000 / (1 + dimension)
  }
}

// Draws a tall matrix whose span grows slowly, and compares it with the same rows shuffled. Then it
// does the same for their transposes.
fn try_drawn_orders(field: Field, spacing: Spacing, edit rng: Rng) {
  // These are sparse or dense, and may or may not span everything.
  width = 600 + rng.below(200)
  (rank, is_dense) = (width - rng.below(2) * rng.below(200), rng.below(2) == 0)
  var places = List.filled_by(width, column => column)
  rng.shuffle(edit places)
  few = Matrix.filled_by(field, rank, width, (r, c) => {
    if is_dense and places[r] < c { rng.below(field.order) } else { Int(places[r] == c) }
  })

  // Each row is the newest of the few, or that plus an earlier one.
  var pairs = List<(Int, Int)>()
  for newest in 0..rank {
    pairs.push((newest, newest))
    for _ in 0..rows_at_dimension(spacing, newest, rank) {
      pairs.push((newest, rng.below(newest + 1)))
    }
  }

  weights = matrix_of_pairs(field, rank, pairs)
  matrix = weights.times(few)
  rng.shuffle(edit pairs)
  twin = matrix_of_pairs(field, rank, pairs).times(few)
  reduced = few.echelon_form()
  expect_like_times("{spacing} rows over {field}", matrix, twin, m => m.echelon_form() == reduced)

  (what, wide) = ("{spacing} columns over {field}", matrix.transposed())
  expect_like_times(what, wide, twin.transposed(), m => m.echelon_form().rows == rank)

  // Each of the few first comes alone, which makes the weights an echelon form.
  if wide.echelon_form() != weights.transposed() { fail Wrong { what, why: "an entry is wrong" } }
}

fn main() {
  var rng = random.new(1)

  // The other fields are stored as GF(13) is.
  for field in [Field.gf2, :gf3, :gf13] {
    for spacing in Spacing.all { try_drawn_orders(field, spacing, edit rng) }
  }

  try_pairs()
  try_runs_of_rows()
  try_runs_of_columns()
}
