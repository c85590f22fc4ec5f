// Reduces large matrices in two orders, which have to give the right answers in like times. It's
// too slow without the optimizer, so test/orders.sh runs it.
import meataxe { Field, Matrix }
import ./twins { expect_like_times }

// Has a row for each pair, with a 1 in its two points' columns.
fn matrix_of_pairs(field: Field, points: Size, pairs: [(Int, Int)]) -> Matrix {
  var matrix = Matrix.zero(field, pairs.size, points)
  for row, (a, b) in pairs {
    matrix.set(row, a, 1)
    matrix.set(row, b, 1)
  }

  matrix
}

fn try_pairs() {
  by_last = List.filled_by(1000, b => List.filled_by(b, a => (Int(a), Int(b)))).flatten()
  by_first = by_last.sorted()
  for (field, rank) in [(Field.gf2, 999), (:gf3, 1000)] {
    (matrix, twin) = (matrix_of_pairs(field, 1000, by_last), matrix_of_pairs(field, 1000, by_first))
    expect_like_times("the pairs' rank over {field}", matrix, twin, m => m.rank() == rank)
    if field is not :gf2 { continue }

    reduced = Matrix.filled_by(:gf2, 999, 1000, (r, c) => Int(c == r or c == 999))
    expect_like_times("the pairs' echelon form", matrix, twin, m => m.echelon_form() == reduced)

    ones = Matrix.filled_by(:gf2, 1, 1000, (_, _) => 1)
    (wide, wide_twin) = (matrix.transposed(), twin.transposed())
    expect_like_times("the pairs' null space", wide, wide_twin, m => m.null_space() == ones)
  }
}

fn try_runs_of_rows() {
  matrix = Matrix.filled_by(:gf3, 1_000_000, 1000, (r, c) => Int(c == 37 * (r / 1000) % 1000))
  twin = Matrix.filled_by(:gf3, 1_000_000, 1000, (r, c) => Int(c == 37 * r % 1000))
  expect_like_times("the rank of runs of rows", matrix, twin, m => m.rank() == 1000)
}

fn main() {
  try_pairs()
  try_runs_of_rows()
}
