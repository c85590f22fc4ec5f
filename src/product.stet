// Matrix products. A thin or sparse left matrix is multiplied term by term, and any other by
// tables.
part of matrix

pub fn Matrix.times(self, right: Matrix) -> Matrix {
  require right.field == @field, right.rows == @columns
  claim result.has_shape(@field, @rows, right.columns)
  claim result.is_product(self, right)

  if right.is_sparse_beside(self) {
    if not right.is_identity() { return @transposed_product(right).transposed() }
    proof identity_changes_nothing(self, right)
    return self
  }

  var product = Matrix.zero(@field, @rows, right.columns)
  product.add_product(self, right)
  product
}

pub spec fn Matrix.is_product(self, left: Matrix, right: Matrix) -> Bool {
  @has_shape(left.field, left.rows, right.columns)
    and every row in 0..@rows, column in 0..@columns {
      @entry(row, column) == left.product_entry(right, row, column)
    }
}

pub spec fn Matrix.product_entry(self, right: Matrix, row: Int, column: Int) -> Int {
  wrapped(@field, @products(right, row, column).sum())
}

// Returns the numbers that the schoolbook adds up for one entry of a product.
pub spec fn Matrix.products(self, right: Matrix, row: Int, column: Int) -> [Int] {
  opaque

  claim result.size == @columns

  range_list(0, @columns).map(inner => @entry(row, inner) * right.entry(inner, column))
}

spec fn Shape.is_of_product(self, left: Matrix, right: Matrix) -> Bool {
  left.field == @field
    and right.field == @field
    and left.rows == @rows
    and left.columns == right.rows
    and right.columns == @columns
}

// Says that the only change is that each entry in the window has gained its first `count` products.
spec fn Matrix.has_added(
  self,
  before: Matrix,
  window: Window,
  left: Matrix,
  right: Matrix,
  count: Int,
) -> Bool {
  first = first_column(@field, window.strip)
  every row in 0..@rows, column in 0..@columns {
    @entry(row, column)
      == if window.top <= row < window.bottom and column >= first {
        wrapped(
          @field,
          before.entry(row, column)
            + total(left.products(right, row - window.top, column - first), count),
        )
      } else {
        before.entry(row, column)
      }
  }
}

// Returns whether this is the right matrix of a product that's cheaper to do transposed, term by
// term.
fn Matrix.is_sparse_beside(self, left: Matrix) -> Bool {
  (least_size, least_rows) = least_for_transposing(@field)
  min(@rows, @columns) >= least_size
    and left.rows >= least_rows
    and @has_fewer_terms_than(@columns * min(@rows / 64, 32))
    and not left.has_fewer_terms_than(32 * left.rows)
}

// By timing, the least size of the right matrix, and the fewest rows on the left.
table least_for_transposing(field: Field) -> (Int, Int) {
  :gf2 => (800, 150)
  :gf3 => (300, 24)
  else => (300, 8)
}

fn Matrix.is_identity(self) -> Bool {
  claim if result {
    @rows == @columns
      and every row in 0..@rows, column in 0..@rows { @entry(row, column) == Int(row == column) }
  }

  if @rows != @columns { return false }
  for at in 0..@rows {
    if @get(at, at) != 1 { return false }
  }

  self == Matrix.identity(@field, @rows)
}

// Returns the first `count` rows of `start`, `start * self`, `start * self^2` and so on.
internal fn Matrix.orbit(self, take start: Matrix, count: Int) -> Matrix {
  require start.rows > 0

  var rows = Matrix.zero(@field, count, @columns)
  for top in 0..count by start.rows {
    if top + start.rows > count { start = start.row_range(0, count - top) }
    if top > 0 { start = start.times(self) }
    rows.put_window(Window { strip: 0, top, bottom: top + start.rows }, start)
  }

  rows
}

internal fn Matrix.add_product(edit self, left: Matrix, right: Matrix) {
  require left.has_shape(@field, @rows, right.rows), right.has_shape(@field, left.columns, @columns)
  claim every row in 0..@rows, column in 0..@columns {
    @entry(row, column)
      == wrapped(@field, (old self).entry(row, column) + left.products(right, row, column).sum())
  }

  @add_product_in(@whole(), left, right)
}

fn Matrix.add_product_in(edit self, window: Window, left: Matrix, right: Matrix) {
  require left.has_shape(@field, window.bottom - window.top, right.rows)
  require right.field == @field, right.columns == @columns_from(window.strip)
  claim @has_added(old self, window, left, right, left.columns)

  if left.rows == 0 or left.columns == 0 or right.columns == 0 { return }
  if left.rows <= 4 { return @add_product_by_terms(window, left, right) }
  tiling = tiling_for(@field, left.rows, left.columns)

  // Listing a term takes time too, and much more memory than its entry did.
  strips = right.strips()
  affordable =
    strips * tiling.cost_of_strip(left.rows, left.columns) / (strips * cost_of_term(@field) + 4)
  if left.has_fewer_terms_than(min(affordable, 32 * (left.rows + left.columns))) {
    @add_product_by_terms(window, left, right)
  } else {
    @add_product_by_tables(window, left, right, tiling)
  }
}
