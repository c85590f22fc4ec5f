// Reduces matrices. A Subspace does that in halves, and comes back here for each small batch of
// rows.
part of matrix

// Returns the reduced row echelon form, without its rows of zeros.
pub fn Matrix.echelon_form(self) -> Matrix { Subspace.of(self).basis }

pub fn Matrix.rank(self) -> Size { Subspace.of(self).dimension() }

// Returns a basis, as rows, of the vectors `v` for which `v * self` is zero.
pub fn Matrix.null_space(self) -> Matrix { Subspace.of(@transposed()).annihilator() }

// Returns none if the matrix is singular or isn't square.
pub fn Matrix.inverse(self) -> Matrix? {
  size = @rows
  if @columns != size { return none }

  // Reducing the matrix with the identity beside it leaves the identity with the inverse beside it.
  var columns = @transposed()
  columns.append(Matrix.identity(@field, size))
  span = Subspace.of(columns.transposed())
  if span.pivots.any(pivot => pivot >= size) { return none }
  span.basis.columns_at(List.filled_by(size, column => size + column))
}

// Gives each row a leading 1, and clears that column in the other rows. Rows that become zero are
// dropped. Returns the column of each remaining row's leading 1, which is in no particular order.
internal fn Matrix.eliminate(edit self) -> List<Int> {
  field = @field
  var pivots = List<Int>(), kept = List<Int>()
  for row in 0..@rows {
    pivot = @leading_column(row) else continue
    unit = field.invert(@get(row, pivot))

    // The row is zero before the block that has its pivot, so the operations can start there.
    start = pivot * entry_bits(field) / (8 * block_size) * block_size
    tail = copy @row(row)[start..]
    field.add_scaled(edit @row(row)[start..], tail, unit - 1)
    for other in 0..@rows {
      if other == row { continue }
      factor = field.negate(field.reduce(@get(other, pivot) * unit))
      field.add_scaled(edit @row(other)[start..], tail, factor)
    }

    pivots.push(pivot)
    kept.push(row)
  }

  if kept.size < @rows { self = @rows_at(kept) }
  pivots
}

fn Matrix.leading_column(self, row: Int) -> Int? {
  entries = @row(row)
  for at in 0..entries.size by 8 {
    word = entries.load_le64(at)
    if word != 0 { return (8 * at + word.trailing_zeros()) / entry_bits(@field) }
  }

  none
}
