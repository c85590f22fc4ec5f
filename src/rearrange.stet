// Copies chosen rows from one matrix to another.
part of matrix

// Returns a copy of the rows in `start..end`.
pub fn Matrix.row_range(self, start: Int, end: Int) -> Matrix {
  require 0 <= start <= end <= @rows
  claim result.has_shape(@field, end - start, @columns)
  claim every row in 0..end - start, column in 0..@columns {
    result.entry(row, column) == @entry(start + row, column)
  }

  @rows_at(Selection.range(start, end))
}

// Puts the other matrix's rows below this one's.
internal fn Matrix.append(edit self, take other: Matrix) {
  require other.field == @field, other.columns == @columns
  claim @is_stack(old self, other)

  self = if @rows == 0 { other } else { @above(other) }
}

internal spec fn Matrix.is_stack(self, upper: Matrix, lower: Matrix) -> Bool {
  @has_shape(upper.field, upper.rows + lower.rows, upper.columns)
    and every row in 0..@rows, column in 0..@columns {
      @entry(row, column) == stacked(upper, lower, row, column)
    }
}

spec fn stacked(upper: Matrix, lower: Matrix, row: Int, column: Int) -> Int {
  if row < upper.rows { upper.entry(row, column) } else { lower.entry(row - upper.rows, column) }
}

fn Matrix.above(self, other: Matrix) -> Matrix {
  require other.field == @field, other.columns == @columns
  claim result.is_stack(self, other)

  spec shape = Shape { ..@shape(), rows: @rows + other.rows }
  var blocks = List<Block>()
  blocks.reserve_exact(@blocks.size + other.blocks.size)
  for strip in 0..@strips() {
    (upper, lower) = (@band(strip, 0, @rows), other.band(strip, 0, other.rows))
    proof band_is_added(shape, blocks, upper, strip, 0, @rows, (y, x) => stacked(self, other, y, x))
    blocks.extend(upper)
    proof band_is_added(
      shape,
      blocks,
      lower,
      strip,
      @rows,
      shape.rows,
      (y, x) => stacked(self, other, y, x),
    )
    blocks.extend(lower)
  }

  proof cells_make_matrix(shape, blocks, (y, x) => stacked(self, other, y, x))
  Matrix { field: @field, rows: @rows + other.rows, columns: @columns, blocks }
}

internal fn Matrix.rows_at(self, chosen: Selection) -> Matrix {
  claim result.has_shape(@field, chosen.size, @columns)
  claim every row in 0..chosen.size, column in 0..@columns {
    result.entry(row, column) == @entry(index_at(chosen.runs, row), column)
  }

  runs = chosen.runs
  spec shape = Shape { ..@shape(), rows: chosen.size }
  var blocks = List<Block>()
  blocks.reserve_exact(@strips() * chosen.size * planes(@field))
  for strip in 0..@strips() {
    invariant blocks.size == shape.offset(strip, 0)

    for index, run in runs {
      invariant blocks.size == shape.offset(strip, end_of(runs, index))
      invariant shape.follows(
        blocks,
        strip,
        end_of(runs, index),
        (y, x) => @entry(index_at(runs, y), x),
      )

      cells = @band(strip, run.start, run.start + run.count)
      proof selection.indexes_of_run(runs, index, runs.size)
      proof band_is_added(
        shape,
        blocks,
        cells,
        strip,
        run.place,
        run.place + run.count,
        (y, x) => @entry(index_at(runs, y), x),
      )
      blocks.extend(cells)
    }
  }

  proof cells_make_matrix(shape, blocks, (y, x) => @entry(index_at(runs, y), x))
  Matrix { field: @field, rows: chosen.size, columns: @columns, blocks }
}

// Replaces the chosen rows with the source's.
internal fn Matrix.put_rows(edit self, chosen: Selection, source: Matrix) {
  require source.has_shape(@field, chosen.size, @columns)

  for strip in 0..@strips() {
    for run in chosen.runs {
      cells = source.band(strip, run.place, run.place + run.count)
      @put_band(strip, run.start, run.start + run.count, cells)
    }
  }
}
