import random
import ./plain
import ./samples
import ./splitting

// A size on either side of the edges of a byte, a word and a block.
type Side = Int where 1 <= it <= 140

test "entries wrap around the prime, and can be changed one at a time" {
  var matrix = Matrix.from_rows(:gf11, [[-1, 11, 25], [0, 1, 2]])
  matrix.set(1, 0, 14)
  expect matrix.to_rows() == [[10, 0, 3], [3, 1, 2]]
  expect "{matrix}" == "10  0  3\n 3  1  2"

  var bits = Matrix.from_rows(:gf2, [[1, 1, -1]])
  bits.set(0, 1, 2)
  expect "{bits}" == "1 0 1"
}

test "long rows are stored exactly, whatever the size of their numbers" {
  field = each(Field.all)
  columns = each(63, 64, 129, 600)
  odd_one =
    each(151, 152, 239, 240, 256, -1, -16, -17, -104, -105, Int.min_value(), Int.max_value())
  var rng = random.new(1), rows = plain.random_rows(edit rng, 150, 3, columns)
  rows[1][columns - 1] = odd_one
  rows[2][0] = odd_one
  matrix = Matrix.from_rows(field, rows)
  expect matrix.to_rows() == rows.map(row => row.map(number => number.floor_mod(field.order)))

  var calls = 0, one_by_one = Matrix.zero(field, 3, columns)
  filled = Matrix.filled_by(field, 3, columns, (row, column) => {
    expect row * columns + column == calls
    calls += 1
    one_by_one.set(row, column, rows[row][column])
    rows[row][column]
  })

  expect filled == matrix and one_by_one == matrix
}

test "rows of different lengths are refused" {
  expect Matrix.from_rows(:gf3, [[1, 2], [0, 1], [1]]) fails RaggedRow { row: 2 }
  expect "{RaggedRow { row: 2 }}" == "row 2 isn't as long as row 0"
  expect Matrix.from_rows(:gf3, []) == Matrix.zero(:gf3, 0, 0)
}

// This is what README.md says to do.
fn saved_and_rebuilt(matrix: Matrix) -> Matrix {
  (field, columns, rows) = (matrix.field, matrix.columns, matrix.to_rows())
  if rows.is_empty() { Matrix.zero(field, 0, columns) } else { Matrix.from_rows(field, rows) }
}

test "a matrix with no rows or no columns can be saved and rebuilt" {
  triangle = samples.symmetric_group(:gf5, 3)
  (nothing, turn) =
    (splitting.propose(triangle, splitting.Options {}).subspace(0), triangle.generators[1])
  expect saved_and_rebuilt(nothing).has_shape(:gf5, 0, 3)
  expect saved_and_rebuilt(nothing).times(turn) == Matrix.zero(:gf5, 0, 3)
  for matrix in [nothing, Matrix.zero(:gf5, 3, 0), turn] {
    expect saved_and_rebuilt(matrix) == matrix
  }
}

test "a matrix of any shape equals what it was, once it's saved and rebuilt" (seed: u64) {
  (field, rows, columns) = (each(Field.all), each(0, 1, 3), each(0, 1, 3, 600))
  var rng = random.new(seed)
  matrix = Matrix.filled_by(field, rows, columns, (_, _) => rng.below(field.order))
  expect saved_and_rebuilt(matrix) == matrix
}

test "the identity has ones on its diagonal" (field: Field, size: Side) {
  expect Matrix.identity(field, size).to_rows() == plain.identity(size)
}

test "sums and multiples match the plain version" (
  field: Field,
  columns: Side,
  factor: i32,
  seed: u64,
) {
  var rng = random.new(seed)
  a = plain.random_rows(edit rng, field.order, 3, columns)
  b = plain.random_rows(edit rng, field.order, 3, columns)
  sum = Matrix.from_rows(field, a).plus(Matrix.from_rows(field, b).scaled(factor))
  expect sum == Matrix.from_rows(field, plain.sum(field.order, a, factor, b))
  expect sum.plus(sum.scaled(-1)).is_zero()
}

test "a transpose matches the plain version" (field: Field, rows: Side, columns: Side, seed: u64) {
  var rng = random.new(seed)
  a = plain.random_rows(edit rng, field.order, rows, columns)
  expect Matrix.from_rows(field, a).transposed() == Matrix.from_rows(field, plain.transposed(a))
}

test "rows can be picked, cut and stacked" {
  var matrix = Matrix.from_rows(:gf5, [[1, 2], [3, 4], [0, 1]])
  expect matrix.rows_at(Selection.of([2, 0, 2])).to_rows() == [[0, 1], [1, 2], [0, 1]]
  matrix.append(matrix.row_range(1, 2))
  expect matrix == Matrix.from_rows(:gf5, [[1, 2], [3, 4], [0, 1], [3, 4]])
}

test "columns can be picked in runs of any length" (field: Field, columns: Side, seed: u64) {
  var rng = random.new(seed), indexes = List<Int>()
  a = plain.random_rows(edit rng, field.order, 2, columns)
  for _ in 0..5 {
    start = rng.below(columns)
    for index in start..=start + rng.below(columns - start) { indexes.push(index) }
  }

  expected = a.map(row => indexes.map(index => row[index]))
  expect Matrix.from_rows(field, a).columns_at(Selection.of(indexes))
    == Matrix.from_rows(field, expected)
}

test "columns are picked and put back across strips, whether they're scattered or in runs" {
  field = each(Field.gf2, :gf3, :gf13)
  (rows, longest_run) = each((1, 1), (3, 700), (70, 1), (70, 300))
  var rng = random.new(5), indexes = List<Int>(), next = 0
  while next < 1100 {
    end = min(next + 1 + rng.below(longest_run), 1100)
    for index in next..end { indexes.push(index) }
    next = end + rng.below(4)
  }

  a = plain.random_rows(edit rng, field.order, rows, 1100)
  picked = Matrix.from_rows(field, a).columns_at(Selection.of(indexes))
  expect picked == Matrix.from_rows(field, a.map(row => indexes.map(index => row[index])))

  others = Selection.of(indexes).complement(1100)
  var whole = Matrix.zero(field, rows, 1100)
  whole.put_columns(Selection.of(indexes), picked)
  whole.put_columns(others, Matrix.from_rows(field, a).columns_at(others))
  expect whole == Matrix.from_rows(field, a)
}

test "a matrix that's large enough to be shared among cores is transposed and added exactly" {
  field = each(Field.gf2, :gf3, :gf7)
  a = Matrix.filled_by(field, 1701, 1100, (row, column) => row * row / (column + 1))
  expect a.transposed() == Matrix.filled_by(field, 1100, 1701, (row, column) => a.get(column, row))
  expect a.scaled(-1)
    == Matrix.filled_by(field, 1701, 1100, (row, column) => -Int(a.get(row, column)))
}

fn expect_plain_product(field: Field, a: plain.Rows, b: plain.Rows) {
  product = Matrix.from_rows(field, a).times(Matrix.from_rows(field, b))
  expect product == Matrix.from_rows(field, plain.product(field.order, a, b))
}

test "a product matches the plain version" (
  field: Field,
  rows: Side,
  inner: Side,
  columns: Side,
  seed: u64,
) {
  var rng = random.new(seed)
  a = plain.random_rows(edit rng, field.order, rows, inner)
  expect_plain_product(field, a, plain.random_rows(edit rng, field.order, inner, columns))
}

test "a product matches the plain version at every height" {
  field = each(Field.all)
  var rng = random.new(1)
  for rows in [16, 50, 100, 250, 800, 1400] {
    a = plain.random_rows(edit rng, field.order, rows, 83)
    expect_plain_product(field, a, plain.random_rows(edit rng, field.order, 83, 5))
  }
}

test "a product matches the plain version at every depth of table, and term by term" {
  field = each(Field.all)
  (rows, inner, columns) = each((9, 530, 130), (3, 70, 520))
  var rng = random.new(1)
  a = plain.random_rows(edit rng, field.order, rows, inner)
  b = plain.random_rows(edit rng, field.order, inner, columns)
  expect_plain_product_each_way(field, a, b)
}

fn expect_plain_product_each_way(field: Field, a: plain.Rows, b: plain.Rows) {
  (left, right) = (Matrix.from_rows(field, a), Matrix.from_rows(field, b))
  start = Matrix.filled_by(field, left.rows, right.columns, (_, _) => -1)
  product = plain.product(field.order, a, b)
  expected = Matrix.from_rows(field, plain.sum(field.order, start.to_rows(), 1, product))
  for tiling in tilings[Int(field)] {
    var by_tables = copy start
    by_tables.add_product_by_tables(by_tables.whole(), left, right, tiling)
    expect by_tables == expected
  }

  var by_terms = copy start
  by_terms.add_product_by_terms(by_terms.whole(), left, right)
  expect by_terms == expected
}

test "a product that takes several slabs and cores is the same term by term" {
  field = each(Field.gf2, :gf3, :gf5)
  var rng = random.new(1)
  tiling = tilings[Int(field)][0]
  inner = 20 * tiling.height + 3
  sample = Matrix.filled_by(field, 50, inner, (_, _) => rng.below(40) / 37 * rng.below(13))
  left = sample.rows_at(Selection.of(List.filled_by(7001, _ => rng.below(50))))
  right = Matrix.filled_by(field, inner, 9, (_, _) => rng.below(13))
  expect 21 * 2 * left.rows > most_key_words

  var by_tables = Matrix.zero(field, left.rows, 9), by_terms = Matrix.zero(field, left.rows, 9)
  by_tables.add_product_by_tables(by_tables.whole(), left, right, tiling)
  by_terms.add_product_by_terms(by_terms.whole(), left, right)
  expect by_tables == by_terms
}

test "each cell of a window is edited once, however the work is shared" {
  field = each(Field.gf2, :gf3)
  (first, strips) = (each(0, 2), each(1, 3, 4, 6))
  var rng = random.new(1), matrix = Matrix.zero(field, 11, 512 * (first + strips))
  other = Matrix.filled_by(field, 7, 512 * strips, (_, _) => rng.below(field.order))
  cost = Cost { of_cell: each(1, least_shared_cost), of_band: each(0, 100 * least_shared_cost) }
  matrix.apply(AddScaled { other, factor: 1 }, Window { strip: first, top: 3, bottom: 10 }, cost)
  expect matrix == Matrix.filled_by(field, 11, matrix.columns, (row, column) => {
    if column >= 512 * first and 3 <= row < 10 {
      other.get(row - 3, column - 512 * first)
    } else {
      0
    }
  })
}

test "a product with a sparse right matrix is the same as by tables" {
  field = each(Field.gf2, :gf3, :gf11)
  size = if field is :gf2 { 1500 } else { 300 }
  var rng = random.new(1), right = Matrix.identity(field, size)
  for _ in 0..each(0, 1, 2 * size) { right.set(rng.below(size), rng.below(size), -1) }
  left = Matrix.filled_by(field, size / 5, size, (_, _) => rng.below(13))
  var by_tables = Matrix.zero(field, left.rows, size)
  by_tables.add_product(left, right)
  expect right.is_sparse_beside(left) and left.times(right) == by_tables
}

test "a wide product is exact when some of its tiles are zero" {
  field = each(Field.all)
  var rng = random.new(2)
  var b = List.filled(150, List.filled(600, 0))
  for (row, column) in [(0, 0), (63, 599), (64, 511), (100, 512), (149, 63)] { b[row][column] = 1 }
  expect_plain_product(field, plain.random_rows(edit rng, field.order, 50, 150), b)
}

test "sums of the largest entries don't overflow a byte" {
  field = each(Field.all)
  largest = List.filled(70, Int(field.order) - 1)
  for factor in 1..field.order {
    expect_plain_product_each_way(
      field,
      List.filled(50, List.filled(70, Int(factor))),
      List.filled(70, largest),
    )
  }
}

test "empty matrices can be multiplied" {
  field = each(Field.all)
  (rows, inner, columns) = (each(0, 60), each(0, 60), each(0, 60))
  product = Matrix.zero(field, rows, inner).times(Matrix.zero(field, inner, columns))
  expect product == Matrix.zero(field, rows, columns)
}

test "a very tall matrix with no columns can be transposed" {
  field = each(Field.all)
  expect Matrix.zero(field, 20_000, 0).transposed() == Matrix.zero(field, 0, 20_000)
}
