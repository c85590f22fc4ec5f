import random
import ./plain { Rows }

type Side = Int where 1 <= it <= 100

// Returns a matrix whose rank is at most `inner`. Its rows start late and at different columns, so
// that pivots are scattered and turn up out of order.
fn awkward_rows(prime: Int, rows: Size, inner: Size, columns: Size, seed: u64) -> Rows {
  var rng = random.new(seed)
  var right = plain.random_rows(edit rng, prime, inner, columns)
  for edit row in right { row[..rng.below(columns)].fill(0) }
  var left = plain.random_rows(edit rng, prime, rows, inner)
  for edit row in left { row[1 + rng.below(inner)..].fill(0) }
  plain.product(prime, left, right)
}

test "an echelon form matches the plain version" (
  field: Field,
  rows: Side,
  inner: Side,
  columns: Side,
  seed: u64,
) {
  a = awkward_rows(field.order, rows, inner, columns, seed)
  expect Matrix.from_rows(field, a).echelon_form().to_rows() == plain.echelon_form(field.order, a)
}

test "a pivot is found between columns of zeros, even if its entry has changed all its bits" {
  expect Matrix.from_rows(:gf5, [[0, 1, 1, 1], [0, 1, 1, 0]]).rank() == 2
}

test "echelon forms of small, sparse matrices match the plain version" {
  field = each(Field.all)
  var rng = random.new(1)
  for _ in 0..1000 {
    (columns, rarity) = (1 + rng.below(24), 1 + rng.below(6))
    a = List.filled_by(
      1 + rng.below(6),
      _ => List.filled_by(columns, _ => if rng.below(rarity) == 0 {
        rng.below(field.order)
      } else {
        0
      }),
    )
    expect Matrix.from_rows(field, a).echelon_form().to_rows() == plain.echelon_form(field.order, a)
  }
}

test "an echelon form of several blocks and batches matches the plain version" {
  field = each(Field.all)
  a = awkward_rows(field.order, 140, 110, 600, 3)
  expected = Matrix.from_rows(field, plain.echelon_form(field.order, a))
  expect Matrix.from_rows(field, a).echelon_form() == expected
}

// The plain version would be too slow at these sizes, so the matrix is made from its echelon form.
// Of the pivots, the first `adjacent` are side by side, and the rest are scattered.
fn expect_recovered(field: Field, rows: Size, columns: Size, rank: Size, adjacent: Size) {
  var rng = random.new(rows), pivots = List.filled_by(columns, column => column)
  rng.shuffle(edit pivots[adjacent..])
  pivots = pivots[..rank].sorted()
  is_pivot = List.filled_by(columns, column => pivots.has(column))
  expected = Matrix.filled_by(field, rank, columns, (row, column) => {
    if column < pivots[row] or is_pivot[column] {
      Int(column == pivots[row])
    } else {
      rng.below(13)
    }
  })

  // Each row of the echelon form is first used further down than the one after it.
  mixing = Matrix.filled_by(field, rows, rank, (row, column) => {
    newest = rank - 1 - row * rank / rows
    if column > newest { rng.below(13) } else { Int(column == newest) }
  })

  matrix = mixing.times(expected)
  expect matrix.echelon_form() == expected and matrix.rank() == rank
}

test "an echelon form of several strips is recovered, even where pivots turn up late" {
  (rows, rank, adjacent) = each((70, 70, 0), (1200, 40, 0), (560, 540, 520))
  expect_recovered(each(Field.all), rows, 1030, rank, adjacent)
}

test "an echelon form is recovered where pivots are gathered, even more than a strip holds" {
  (field, rows, columns, rank) = each(
    (Field.gf2, 600, 17_000, 580),
    (:gf3, 580, 17_000, 580),
    (:gf5, 100, 9000, 100),
    (:gf13, 350, 9000, 300),
  )

  expect_recovered(field, rows, columns, rank, 0)
}

// Returns `count` combinations of the given rows. Each of those first comes in at a random place,
// and some are never used again.
fn slowly_spanning(prime: Int, few: Rows, count: Size, edit rng: random.Rng) -> Rows {
  starts = few.map(_ => rng.below(count))
  is_rare = few.map(_ => rng.below(3) == 0)
  weights = List.filled_by(count, row => List.filled_by(few.size, at => {
    if row > starts[at] and not is_rare[at] { rng.below(prime) } else { Int(row == starts[at]) }
  }))

  plain.product(prime, weights, few)
}

type Rank = Int where 1 <= it <= 12

test "a tall matrix's echelon form matches the plain version, in any order of rows" (
  field: Field,
  rank: Rank,
  columns: Side,
  seed: u64,
) {
  var rng = random.new(seed)
  few = awkward_rows(field.order, rank, rank, 2 * columns, seed)
  var a = slowly_spanning(field.order, few, 1 + rng.below(1000), edit rng)
  expected = plain.echelon_form(field.order, a)
  expect Matrix.from_rows(field, a).echelon_form().to_rows() == expected
  rng.shuffle(edit a)
  expect Matrix.from_rows(field, a).echelon_form().to_rows() == expected
}

test "a wide matrix's echelon form matches the plain version, in any order of columns" (
  field: Field,
  rank: Rank,
  spare: Rank,
  seed: u64,
) {
  var rng = random.new(seed)
  few = awkward_rows(field.order, rank, rank, rank + spare - 1, seed)

  // That's up to 60 strips.
  count = 1 + rng.below(if field.order < 5 { 30_000 } else { 7500 })
  var columns = slowly_spanning(field.order, few, count, edit rng)
  for _ in 0..2 {
    a = plain.transposed(columns)
    (matrix, expected) = (Matrix.from_rows(field, a), plain.echelon_form(field.order, a))
    expect matrix.echelon_form().to_rows() == expected and matrix.rank() == expected.size
    rng.shuffle(edit columns)
  }
}

test "a matrix of several strips is inverted, wherever its pivots are" {
  field = each(Field.all)
  size = if field.order < 5 { 530 } else { 270 }
  var rng = random.new(1), order = List.filled_by(size, row => row)
  if each(false, true) { rng.shuffle(edit order) }
  lower = Matrix.filled_by(field, size, size, (row, column) => if column < row {
    rng.below(13)
  } else {
    Int(column == row)
  })

  upper = lower.transposed()
  var matrix = each(upper, lower.times(upper)).rows_at(Selection.of(order))
  expect matrix.inverse() is some(inverse) and matrix.times(inverse) == Matrix.identity(field, size)

  matrix.put_rows(Selection.of([3]), matrix.row_range(size - 1, size))
  expect matrix.inverse() is none
}

test "a null space has every vector that's sent to zero" (
  field: Field,
  rows: Side,
  inner: Side,
  columns: Side,
  seed: u64,
) {
  a = awkward_rows(field.order, rows, inner, columns, seed)
  vectors = Matrix.from_rows(field, a).null_space().to_rows()
  expect plain.product(field.order, vectors, a).all(row => row.all(entry => entry == 0))
  expect plain.rank(field.order, vectors) == vectors.size
  expect vectors.size == rows - plain.rank(field.order, a)
  expect Matrix.from_rows(field, a).rank() == rows - vectors.size
}

test "a matrix has an inverse exactly when its rank is full" (field: Field, size: Side, seed: u64) {
  var rng = random.new(seed)
  a = plain.random_rows(edit rng, field.order, size, size)
  found = Matrix.from_rows(field, a).inverse()
  expect (found is not none) == (plain.rank(field.order, a) == size)
  if found is some(b) {
    expect plain.product(field.order, a, b.to_rows()) == plain.identity(size)
  }
}

test "empty and oblong matrices are reduced too" {
  expect Matrix.zero(:gf3, 0, 0).inverse() == Matrix.zero(:gf3, 0, 0)
  expect Matrix.from_rows(:gf3, [[1, 0, 0], [0, 1, 0]]).inverse() is none
  expect Matrix.zero(:gf2, 3, 0).null_space() == Matrix.identity(:gf2, 3)
  expect Matrix.zero(:gf2, 40, 0).rank() == 0 and Matrix.zero(:gf2, 0, 40).rank() == 0
}
