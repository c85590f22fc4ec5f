// Lemmas that tie a matrix's blocks to its cells, and its cells to its entries.
part of matrix

proof fn cells_of_band(shape: Shape, blocks: [Block], strip: Int, top: Int, bottom: Int) {
  require shape.has_band(strip, top, bottom),
    0 <= shape.offset(strip, top),
    shape.offset(strip, bottom) <= blocks.size
  claim every row in 0..bottom - top {
    cell_at(shape.field, blocks[shape.offset(strip, top)..shape.offset(strip, bottom)], row)
      == shape.cell(blocks, strip, top + row)
  }
}

proof fn entry_of_cell(shape: Shape, blocks: [Block], strip: Int, row: Int, at: Int) {
  require shape.is_packed(blocks),
    shape.has_band(strip, row, row + 1),
    0 <= at < width_of(shape.field)
  claim entry_of(shape.field, shape.cell(blocks, strip, row), at)
    == shape.entry(blocks, row, first_column(shape.field, strip) + at)
  claim entry_of(shape.field, shape.cell(blocks, strip, row), at) < shape.field.order
}

proof fn cell_of_entry(shape: Shape, blocks: [Block], row: Int, column: Int) {
  spec strip = strip_of(shape.field, column)
  spec at = column - first_column(shape.field, strip)

  claim if 0 <= row < shape.rows and 0 <= column < shape.columns {
    shape.has_band(strip, row, row + 1)
      and 0 <= at < width_of(shape.field)
      and shape.entry(blocks, row, column)
        == entry_of(shape.field, shape.cell(blocks, strip, row), at)
  }
}

proof fn entries_are_reduced(shape: Shape, blocks: [Block], row: Int, column: Int) {
  require shape.is_packed(blocks)

  about shape.entry(blocks, row, column)
  claim shape.entry(blocks, row, column) < shape.field.order
}

spec fn are_same_outside(before: [Block], after: [Block], start: Int, end: Int) -> Bool {
  after.size == before.size
    and every at in 0..after.size { start <= at < end or after[at] == before[at] }
}

// Writing to a band leaves every other cell alone.
proof fn other_cells_stay(
  shape: Shape,
  before: [Block],
  after: [Block],
  strip: Int,
  top: Int,
  bottom: Int,
) {
  require shape.has_band(strip, top, bottom)
  require are_same_outside(before, after, shape.offset(strip, top), shape.offset(strip, bottom))
  claim every other in 0..shape.strips(), row in 0..shape.rows {
    (other == strip and top <= row < bottom)
      or shape.cell(after, other, row) == shape.cell(before, other, row)
  }
}

proof fn same_block(a: Matrix, b: Matrix, at: Int) {
  require b.has_shape(a.field, a.rows, a.columns), 0 <= at < a.blocks.size
  require every row in 0..a.rows, column in 0..a.columns {
    a.entry(row, column) == b.entry(row, column)
  }

  claim a.blocks[at] == b.blocks[at]

  shape = a.shape()
  index = if a.field is :gf3 { at / 2 } else { at }
  (strip, row) = (index / a.rows, index % a.rows)
  (left, right) = (shape.cell(a.blocks, strip, row), shape.cell(b.blocks, strip, row))
  prove every place in 0..width_of(a.field) {
    entry_of(a.field, left, place) == entry_of(a.field, right, place)
  } by {
    entry_of_cell(shape, a.blocks, strip, row, place)
    entry_of_cell(shape, b.blocks, strip, row, place)
  }

  same_cell(a.field, left, right)
}

proof fn zero_means_no_entries(matrix: Matrix) {
  claim (every block in matrix.blocks { block == zero_block })
    == every row in 0..matrix.rows, column in 0..matrix.columns { matrix.entry(row, column) == 0 }

  if every row in 0..matrix.rows, column in 0..matrix.columns { matrix.entry(row, column) == 0 } {
    zeros = matrix.blocks.map(_ => zero_block)
    zeros_are_packed(matrix.shape(), zeros)
    equal_means_same_entries(matrix, Matrix { ..matrix, blocks: zeros })
  }
}

proof fn zeros_are_packed(shape: Shape, blocks: [Block]) {
  require every block in blocks { block == zero_block }
  claim shape.is_packed(blocks)
  claim every row in 0..shape.rows, column in 0..shape.columns {
    shape.entry(blocks, row, column) == 0
  }
}

proof fn band_is_read(shape: Shape, blocks: [Block], strip: Int, top: Int, bottom: Int) {
  spec cells = blocks[shape.offset(strip, top)..shape.offset(strip, bottom)]

  require shape.has_band(strip, top, bottom), blocks.size == shape.size(), shape.is_packed(blocks)

  claim 0 <= shape.offset(strip, top) <= shape.offset(strip, bottom) <= blocks.size
  claim every row in 0..bottom - top, at in 0..width_of(shape.field) {
    entry_in(shape.field, cells, row, at)
      == shape.entry(blocks, top + row, first_column(shape.field, strip) + at)
  } by {
    entry_of_cell(shape, blocks, strip, top + row, at)
  }
}

proof fn band_is_written(
  shape: Shape,
  before: [Block],
  after: [Block],
  strip: Int,
  top: Int,
  bottom: Int,
  cells: [Block],
) {
  spec start = shape.offset(strip, top)
  spec end = shape.offset(strip, bottom)

  require shape.has_band(strip, top, bottom),
    shape.is_packed(before),
    0 <= start <= end <= after.size
  require are_same_outside(before, after, start, end), after[start..end] == cells
  require fit(shape.field, cells, shape.columns_from(strip))

  claim shape.is_packed(after)
  claim shape.has_new_band(before, after, strip, top, bottom, cells)

  other_cells_stay(shape, before, after, strip, top, bottom)
  cells_of_band(shape, after, strip, top, bottom)
}

proof fn entry_is_written(
  shape: Shape,
  before: [Block],
  after: [Block],
  row: Int,
  column: Int,
  entry: Int,
) {
  spec strip = strip_of(shape.field, column)
  spec index = strip * shape.rows + row

  require 0 <= row < shape.rows,
    0 <= column < shape.columns,
    entry < shape.field.order,
    shape.is_packed(before)
  require are_same_outside(before, after, shape.offset(strip, row), shape.offset(strip, row + 1))
  require every at in 0..width_of(shape.field) {
    entry_of(shape.field, cell_at(shape.field, after, index), at)
      == if first_column(shape.field, strip) + at == column {
        entry
      } else {
        entry_of(shape.field, cell_at(shape.field, before, index), at)
      }
  }

  claim shape.is_packed(after)
  claim every y in 0..shape.rows, x in 0..shape.columns {
    shape.entry(after, y, x)
      == if y == row and x == column { entry } else { shape.entry(before, y, x) }
  }

  other_cells_stay(shape, before, after, strip, row, row + 1)
}

proof fn cells_are_negated(shape: Shape, before: [Block], after: [Block]) {
  spec field = shape.field

  require shape.is_packed(before), before.size == shape.size(), after.size == before.size
  require every at in 0..count_of(field, after) {
    cell.is_sum(field, cell_at(field, after, at), zero_cell(), -1, cell_at(field, before, at))
  }

  claim shape.is_packed(after)
  claim every row in 0..shape.rows, column in 0..shape.columns {
    shape.entry(after, row, column) == wrapped(field, -shape.entry(before, row, column))
  }

  prove every strip in 0..shape.strips(), row in 0..shape.rows, at in 0..width_of(field) {
    entry_of(field, shape.cell(after, strip, row), at)
      == wrapped(field, -shape.entry(before, row, first_column(field, strip) + at))
  } by {
    prove is_packed(field, shape.cell(before, strip, row), shape.columns_from(strip))
    prove cell.is_sum(
      field,
      cell_at(field, after, strip * shape.rows + row),
      zero_cell(),
      -1,
      cell_at(field, before, strip * shape.rows + row),
    )
  }
}

// Says that the cells before this one have the model's entries.
spec fn Shape.follows(
  self,
  blocks: [Block],
  end_strip: Int,
  end_row: Int,
  model: fn(Int, Int) -> Int,
) -> Bool {
  every strip in 0..@strips(), row in 0..@rows, at in 0..width_of(@field) {
    if strip < end_strip or (strip == end_strip and row < end_row) {
      entry_of(@field, @cell(blocks, strip, row), at)
        == model(row, first_column(@field, strip) + at)
    }
  }
}

proof fn cells_make_matrix(shape: Shape, blocks: [Block], model: fn(Int, Int) -> Int) {
  require shape.follows(blocks, shape.strips(), 0, model)
  require every row in 0..shape.rows, column in 0..shape.columns + 512 {
    model(row, column) < shape.field.order and (column < shape.columns or model(row, column) == 0)
  }

  claim shape.is_packed(blocks)
  claim every row in 0..shape.rows, column in 0..shape.columns {
    shape.entry(blocks, row, column) == model(row, column)
  }
}

proof fn band_is_added(
  shape: Shape,
  blocks: [Block],
  cells: [Block],
  strip: Int,
  top: Int,
  bottom: Int,
  model: fn(Int, Int) -> Int,
) {
  require shape.has_band(strip, top, bottom), shape.follows(blocks, strip, top, model)
  require blocks.size == shape.offset(strip, top),
    cells.size == blocks_for(shape.field, bottom - top)
  require every row in 0..bottom - top, at in 0..width_of(shape.field) {
    entry_in(shape.field, cells, row, at) == model(top + row, first_column(shape.field, strip) + at)
  }

  claim shape.follows(blocks + cells, strip, bottom, model)

  prove every row in top..bottom, at in 0..width_of(shape.field) {
    entry_of(shape.field, shape.cell(blocks + cells, strip, row), at)
      == entry_in(shape.field, cells, row - top, at)
  }

  prove every other in 0..strip + 1, row in 0..shape.rows {
    if other < strip or row < top {
      shape.cell(blocks + cells, other, row) == shape.cell(blocks, other, row)
    }
  }
}
