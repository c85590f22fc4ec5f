// Compares arithmetic with the schoolbook's, on shapes that lie on both sides of each point where
// the package changes its method. `stet test` has one thread and no optimizer, so test/cores.sh
// runs this.
//
// The arguments are a seed, and how many shapes to draw over each field. The shapes that are wide
// enough for pivots to be gathered are always tried.
import meataxe { Field, Matrix }
import random { Rng }
import ./wrong { Wrong }

// Each is the edge of a word, a cell or a tile, or a limit in product.stet or terms.stet.
const edges = [1, 4, 8, 16, 24, 48, 64, 128, 150, 256, 300, 512, 640, 800, 1024, 1536]

type Filling = dense | largest | one_in_ten | few_in_a_row | near_identity | triangular

type Plain { field: Field, columns: Size, rows: List<List<Int>> }

fn any_size(edit rng: Rng) -> Size { edges[rng.below(edges.size)] + rng.below(3) - 1 }

fn Plain.new(field: Field, rows: Size, columns: Size, entry: fn(Int, Int) -> Int) -> Plain {
  entries = List.filled_by(
    rows,
    row => List.filled_by(columns, column => entry(row, column).floor_mod(field.order)),
  )
  Plain { field, columns, rows: entries }
}

fn Plain.random(field: Field, rows: Size, columns: Size, edit rng: Rng) -> Plain {
  filling = Filling.all[rng.below(Filling.all.size)]
  Plain(field, rows, columns, (row, column) => match filling {
    :dense => rng.below(field.order)
    :largest => -1
    :one_in_ten => if rng.below(10) == 0 { rng.below(field.order) } else { 0 }
    :few_in_a_row => if rng.below(columns) < 3 { rng.below(field.order) } else { 0 }
    :near_identity => Int(row == column) - Int(rng.below(rows * columns) == 0)
    :triangular => if column > row { rng.below(field.order) } else { Int(row == column) }
  })
}

// This uses `set`, so that a comparison with it covers the padding and doesn't rest on packing.
fn Plain.expect_same(self, matrix: Matrix, what: Str) {
  var expected = Matrix.zero(@field, @rows.size, @columns)
  for row, entries in @rows {
    for column, entry in entries { expected.set(row, column, entry) }
  }

  if matrix != expected or matrix.to_rows() != @rows {
    fail Wrong { what: "a {@rows.size} by {@columns} {what} over {@field}" }
  }
}

fn Plain.packed(self) -> Matrix {
  matrix = Matrix.filled_by(@field, @rows.size, @columns, (row, column) => @rows[row][column])
  @expect_same(matrix, "filling")
  if not @rows.is_empty() {
    @expect_same(Matrix.from_rows(@field, @rows), "list of rows")
  }

  matrix
}

fn Plain.transposed(self) -> Plain {
  Plain(@field, @columns, @rows.size, (row, column) => @rows[column][row])
}

simd fn add_multiple(edit sums: [Int], factor: Int, entries: [Int]) {
  require entries.size == sums.size

  if factor == 0 { return }
  for at in 0..sums.size { sums[at] +%= factor *% entries[at] }
}

fn Plain.times(self, right: Plain) -> Plain {
  var sums = List.filled(@rows.size, List.filled(right.columns, 0))
  for row, entries in @rows {
    for inner, entry in entries { add_multiple(edit sums[row], entry, right.rows[inner]) }
  }

  Plain(@field, @rows.size, right.columns, (row, column) => sums[row][column])
}

fn Plain.echelon_form(self) -> Plain {
  prime = Int(@field.order)
  var rows = copy @rows, rank = 0
  for column in 0..@columns {
    below = rows[rank..].find_where(row => row[column] % prime != 0) else continue
    rows.swap(rank, rank + below)
    unit = (rows[rank][column] % prime).pow(prime - 2) % prime
    pivot_row = rows[rank].map(entry => entry * unit % prime)
    for edit row in rows {
      add_multiple(edit row, (-row[column]).floor_mod(prime), pivot_row)
    }

    rows[rank] = pivot_row
    rank += 1
  }

  Plain(@field, rank, @columns, (row, column) => rows[row][column])
}

fn try_sums(a: Plain, edit rng: Rng) {
  (matrix, rows, factor) = (a.packed(), a.rows.size, rng.below(60) - 30)
  b = Plain.random(a.field, rows, a.columns, edit rng)
  sum = Plain(
    a.field,
    rows,
    a.columns,
    (row, column) => a.rows[row][column] + factor * b.rows[row][column],
  )
  sum.expect_same(matrix.plus(b.packed().scaled(factor)), "sum")
  a.transposed().expect_same(matrix.transposed(), "transpose")
}

fn try_reductions(a: Plain) {
  (matrix, reduced) = (a.packed(), a.echelon_form())
  (rank, rows, shape) =
    (reduced.rows.size, a.rows.size, "{a.rows.size} by {a.columns} over {a.field}")
  reduced.expect_same(matrix.echelon_form(), "echelon form")
  if matrix.rank() != rank { fail Wrong { what: "the rank of {shape}" } }

  vectors = Plain { field: a.field, columns: rows, rows: matrix.null_space().to_rows() }
  vectors.times(a).expect_same(Matrix.zero(a.field, rows - rank, a.columns), "null space's image")
  if vectors.transposed().packed().rank() != rows - rank {
    fail Wrong { what: "the null space of {shape}" }
  }

  found = matrix.inverse()
  if (found is none) == (rank == rows and rank == a.columns) {
    fail Wrong { what: "the inverse of {shape}" }
  }

  if found is some(inverse) {
    a.times(Plain { ..a, rows: inverse.to_rows() })
      .expect_same(Matrix.identity(a.field, rows), "inverse's product")
  }
}

// eliminate.stet gathers pivots from the third thin strip on, while 24 strips are left. That takes
// 26 strips, and the last shape has more pivots than one gathering holds. A null space reduces the
// transpose, which is tall enough for panel.stet to take samples.
fn try_thin_strips(field: Field, edit rng: Rng) {
  width = if field.order < 5 { 512 } else { 128 }
  for (strips, rank) in [(25, 50), (26, 52), (27, width + width / 8)] {
    columns = strips * width - rng.below(width / 2)

    // Each of these rows starts further along, so each strip has only its share of the pivots.
    stairs = Matrix.filled_by(field, rank, columns, (row, column) => {
      if column < row * columns / rank { 0 } else { rng.below(field.order) }
    })

    mixing = Matrix.filled_by(field, rank + 2, rank, (_, _) => rng.below(field.order))
    try_reductions(Plain { field, columns, rows: mixing.times(stairs).to_rows() })
  }
}

fn main() {
  [seed, rounds] = Env.args().filter_map(word => word.to_int()) else panic("it takes two numbers")
  var rng = random.new(seed)
  for field in Field.all {
    for round in 0..rounds {
      (rows, inner) = (any_size(edit rng), any_size(edit rng))
      a = Plain.random(field, rows, inner, edit rng)
      b = Plain.random(
        field,
        inner,
        if round % 2 == 0 { inner } else { any_size(edit rng) },
        edit rng,
      )
      try_sums(a, edit rng)
      product = a.times(b)
      product.expect_same(a.packed().times(b.packed()), "product through {inner}")

      // The schoolbook would take too long to reduce larger ones.
      if min(rows, min(inner, b.columns)) < 700 { try_reductions(product) }
      if min(inner, b.columns) < 700 { try_reductions(b) }
    }
  }

  for field in Field.all { try_thin_strips(field, edit rng) }
}
