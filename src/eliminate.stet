// Reduces matrices. A Subspace does that in halves, and comes back here for each small batch of
// rows.
part of matrix

// Returns the reduced row echelon form, without its rows of zeros.
pub fn Matrix.echelon_form(self) -> Matrix { Subspace.of(self).basis() }

pub fn Matrix.rank(self) -> Size { subspace.rank_of(self) }

// Returns a basis, as rows, of the vectors `v` for which `v * self` is zero.
pub fn Matrix.null_space(self) -> Matrix { Subspace.of(@transposed()).annihilator().basis() }

// Returns none if the matrix is singular or isn't square.
pub fn Matrix.inverse(self) -> Matrix? {
  size = @rows
  if @columns != size { return none }

  // Reducing the matrix with -I beside it leaves I with minus the inverse beside it.
  var wide = Matrix.zero(@field, size, 2 * size)
  wide.put_columns(Selection.range(0, size), self)
  for row in 0..size { wide.set(row, size + row, -1) }
  span = Subspace.of(wide)
  if span.pivots == Selection.range(0, size) { span.images } else { none }
}

// Leaves minus the reduced row echelon form, without its rows of zeros, and returns the pivot
// columns.
internal fn Matrix.eliminate(edit self) -> Selection {
  var pivots = List<Int>(), kept = List<Int>()
  var terms = List.filled(@rows, Term { row: 0, factor: 0 })
  for row in 0..@rows {
    pivot = @leading_column(row) else continue
    @clear_column(row, pivot, edit terms)
    pivots.push(pivot)
    kept.push(row)
  }

  if kept.size < @rows or not pivots.is_sorted() {
    self = @rows_at(Selection.of(pivots.sorted_indexes((a, b) => a < b).map(at => kept[at])))
    pivots.sort()
  }

  Selection.of(pivots)
}

// Makes the row's leading entry -1, and the rest of its column 0. `terms` is scratch space.
simd fn Matrix.clear_column(edit self, row: Int, pivot: Int, edit terms: [Term]) {
  (field, rows) = (@field, @rows)
  unit = field.invert(@get(row, pivot))
  factors = field.multiples()[field.order - unit]
  var count = 0
  for other in 0..rows {
    entry = @get(other, pivot)
    factor = if other == row { field.order - unit - 1 } else { factors[entry] }
    terms[count] = Term { row: other, factor }
    count += Int(factor != 0)
  }

  // The row is zero before the strip that has its pivot.
  for strip in pivot * entry_bits(field) / 512..@strips() {
    add_to_rows(field, edit @band(strip, 0, rows), row, terms[..count])
  }
}

// Adds a multiple of one row's cell to that of each term's row.
inline fn add_to_rows(field: Field, edit cells: [Block], row: Int, terms: [Term]) {
  match field {
    :gf2 => {
      source = copy cells[row]
      for term in terms {
        var sum = cells[term.row]
        block.add_bits(edit sum, source)
        cells[term.row] = sum
      }
    }
    :gf3 => {
      source = [cells[2 * row], cells[2 * row + 1]]
      for term in terms {
        var ones = cells[2 * term.row], twos = cells[2 * term.row + 1]
        block.add_trits(edit ones, edit twos, source[term.factor - 1], source[2 - term.factor])
        (cells[2 * term.row], cells[2 * term.row + 1]) = (ones, twos)
      }
    }
    :gf5 | :gf7 | :gf11 | :gf13 => {
      (source, order) = (cells[row], field.order)
      for term in terms {
        multiple = block.map_nibbles(source, field.multiples()[term.factor])
        cells[term.row] = block.add_nibbles(cells[term.row], multiple, order)
      }
    }
  }
}

fn Matrix.leading_column(self, row: Int) -> Int? {
  for strip in 0..@strips() {
    cell = @band(strip, row, row + 1)
    for lane in 0..8 {
      word = cell[0][lane] | cell[cell.size - 1][lane]
      if word != 0 {
        return (512 * strip + 64 * lane + word.trailing_zeros()) / entry_bits(@field)
      }
    }
  }

  none
}
