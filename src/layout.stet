// What a matrix's blocks mean. The claims are written in terms of these definitions, which are
// never compiled.
part of matrix

// Returns what `get` does, or zero outside the matrix.
pub spec fn Matrix.entry(self, row: Int, column: Int) -> Int {
  @shape().entry(@blocks, row, column)
}

spec data Shape { field: Field, rows: Int, columns: Int }

spec fn Matrix.shape(self) -> Shape { Shape { field: @field, rows: @rows, columns: @columns } }

spec fn Shape.strips(self) -> Int { strip_of(@field, @columns + width_of(@field) - 1) }

spec fn strip_of(field: Field, column: Int) -> Int {
  if field is :gf2 | :gf3 { column / 512 } else { column / 128 }
}

spec fn first_column(field: Field, strip: Int) -> Int {
  if field is :gf2 | :gf3 { 512 * strip } else { 128 * strip }
}

// Returns how many columns there are from this strip on.
spec fn Shape.columns_from(self, strip: Int) -> Int { @columns - first_column(@field, strip) }

// Returns where a cell's first block is.
spec fn Shape.offset(self, strip: Int, row: Int) -> Int { blocks_for(@field, strip * @rows + row) }

spec fn Shape.size(self) -> Int { @offset(@strips(), 0) }

spec fn Shape.cell(self, blocks: [Block], strip: Int, row: Int) -> Cell {
  opaque

  cell_at(@field, blocks, strip * @rows + row)
}

spec fn Shape.entry(self, blocks: [Block], row: Int, column: Int) -> Int {
  opaque

  claim 0 <= result < 16
  claim if not (0 <= row < @rows and 0 <= column < @columns) { result == 0 }

  if not (0 <= row < @rows and 0 <= column < @columns) { return 0 }
  strip = strip_of(@field, column)
  entry_of(@field, @cell(blocks, strip, row), column - first_column(@field, strip))
}

// Says that every entry is below the prime, and that the last strip's padding is zero.
spec fn Shape.is_packed(self, blocks: [Block]) -> Bool {
  opaque

  every strip in 0..@strips(), row in 0..@rows {
    is_packed(@field, @cell(blocks, strip, row), @columns_from(strip))
  }
}

spec fn Shape.has_band(self, strip: Int, top: Int, bottom: Int) -> Bool {
  0 <= strip < @strips() and 0 <= top <= bottom <= @rows
}

// Says that the cells have the entries of a strip's rows, from `top` on.
spec fn Matrix.is_band(self, cells: [Block], strip: Int, top: Int) -> Bool {
  every row in 0..count_of(@field, cells), at in 0..width_of(@field) {
    entry_in(@field, cells, row, at) == @entry(top + row, first_column(@field, strip) + at)
  }
}

// Says that one band now has the cells' entries, and that no other entry has changed.
spec fn Shape.has_new_band(
  self,
  before: [Block],
  after: [Block],
  strip: Int,
  top: Int,
  bottom: Int,
  cells: [Block],
) -> Bool {
  every row in 0..@rows, column in 0..@columns {
    @entry(after, row, column)
      == if strip_of(@field, column) == strip and top <= row < bottom {
        entry_in(@field, cells, row - top, column - first_column(@field, strip))
      } else {
        @entry(before, row, column)
      }
  }
}

// `==` compares whole blocks, and that's the same as comparing entries.
pub proof fn equal_means_same_entries(a: Matrix, b: Matrix) {
  require b.has_shape(a.field, a.rows, a.columns)
  claim (a == b) == every row in 0..a.rows, column in 0..a.columns {
    a.entry(row, column) == b.entry(row, column)
  }

  if every row in 0..a.rows, column in 0..a.columns {
    a.entry(row, column) == b.entry(row, column)
  } {
    prove every at in 0..a.blocks.size { a.blocks[at] == b.blocks[at] } by { same_block(a, b, at) }
  }
}
