// Sums and multiples of matrices.
part of matrix

pub fn Matrix.plus(self, other: Matrix) -> Matrix {
  require other.has_shape(@field, @rows, @columns)
  claim result.has_shape(@field, @rows, @columns)
  claim every row in 0..@rows, column in 0..@columns {
    result.entry(row, column) == wrapped(@field, @entry(row, column) + other.entry(row, column))
  }

  var sum = copy self
  sum.add_scaled(other, 1)
  sum
}

pub fn Matrix.scaled(self, factor: Int) -> Matrix {
  claim result.has_shape(@field, @rows, @columns)
  claim every row in 0..@rows, column in 0..@columns {
    result.entry(row, column) == wrapped(@field, factor * @entry(row, column))
  }

  var multiple = Matrix.zero(@field, @rows, @columns)
  multiple.add_scaled(self, factor)
  multiple
}

// Adds `factor` times the other matrix, in place.
pub fn Matrix.add_scaled(edit self, other: Matrix, factor: Int) {
  require other.has_shape(@field, @rows, @columns)
  claim every row in 0..@rows, column in 0..@columns {
    @entry(row, column)
      == wrapped(@field, (old self).entry(row, column) + factor * other.entry(row, column))
  } by {
    cell.factor_may_wrap(@field, (old self).entry(row, column), factor, other.entry(row, column))
  }

  entry = @field.reduce(factor)
  if entry == 0 { return }
  @apply(AddScaled { other, factor: entry }, @whole(), Cost { of_cell: 4 })
}

type AddScaled { other: read Matrix, factor: u8 }

AddScaled is Work {
  spec fn shape(self) -> Shape { @other.shape() }

  spec fn entry(self, row: Int, column: Int, before: Int) -> Int {
    wrapped(@other.field, before + @factor * @other.entry(row, column))
  }

  fn edit_band(self, strip: Size, top: Size, edit cells: [Block], edit _scratch: List<Block>) {
    field = @other.field
    source = @other.band(strip, top, top + cells.size / planes(field))
    block.add_scaled_cells(field, edit cells, source, @factor)
    proof if are_reduced(field, old cells) {
      cell.entries_of_sums(field, cells, old cells, @factor, source)
    }
  }
}

internal fn Matrix.negate(edit self) {
  claim every row in 0..@rows, column in 0..@columns {
    @entry(row, column) == wrapped(@field, -(old self).entry(row, column))
  }

  block.negate_cells(@field, edit @blocks)
  proof cells_are_negated((old self).shape(), old @blocks, @blocks)
}

internal fn Matrix.add_to_diagonal(edit self, entry: u8) {
  require @rows == @columns
  claim @has_on_diagonal(old self, entry, @rows)

  for at in 0..@rows {
    invariant @has_on_diagonal(old self, entry, at)

    @set(at, at, Int(@get(at, at)) + entry)
  }
}

// Says that the only change is that a number was added to the start of the diagonal.
internal spec fn Matrix.has_on_diagonal(self, before: Matrix, added: Int, count: Int) -> Bool {
  every row in 0..@rows, column in 0..@columns {
    @entry(row, column) == wrapped(
      @field,
      before.entry(row, column) + if row == column and row < count { added } else { 0 },
    )
  }
}
