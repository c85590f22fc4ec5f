// Dense matrices over a small prime field.
//
// A matrix is cut into *strips* that are one cell wide (see block.stet), and is stored a strip at a
// time, from top to bottom. So a product reads and writes adjacent memory, and each core can have
// strips of its own. The last strip is padded with zeros.
part bands, eliminate, lines, packing, panel, picks, product, rearrange, tables, terms, transpose

import parallel
import ./block { Block, Bytes, Remainders, entry_bits, planes, zero_block }
import ./field { Field }
import ./selection { Run, Selection }
import ./subspace { Subspace }

pub type Matrix {
  pub readonly field: Field,
  pub readonly rows: Size,
  pub readonly columns: Size,
  blocks: List<Block>,
}

Matrix is Equal

// The row with this index isn't as long as the first.
pub data RaggedRow { row: Int }

RaggedRow is Shown {
  fn text(self) -> Text { "row {@row} isn't as long as row 0" }
}

// Returns how many entries a word holds.
inline fn word_width(field: Field) -> Int {
  if entry_bits(field) == 1 { 64 } else { 16 }
}

inline fn strips_for(field: Field, columns: Size) -> Size {
  (columns * entry_bits(field)).ceil_div(512)
}

inline fn Matrix.strips(self) -> Size { strips_for(@field, @columns) }

// Returns the cells of a strip's rows in `start..end`.
inline fn Matrix.band(self, strip: Int, start: Int, end: Int) -> edit [Block] {
  @blocks[(strip * @rows + start) * planes(@field)..(strip * @rows + end) * planes(@field)]
}

pub fn Matrix.zero(field: Field, rows: Size, columns: Size) -> Matrix {
  claim result.field == field and result.rows == rows and result.columns == columns

  blocks = List.filled(strips_for(field, columns) * rows * planes(field), zero_block)
  Matrix { field, rows, columns, blocks }
}

pub fn Matrix.identity(field: Field, size: Size) -> Matrix {
  var identity = Matrix.zero(field, size, size)
  identity.add_to_diagonal(1)
  identity
}

// Prints a line for each row.
Matrix is Shown {
  fn text(self) -> Text {
    width = if @field.order > 10 { 2 } else { 1 }
    @to_rows().map(row => row.map(entry => "{entry}".pad_start(width)).join(" ")).join("\n")
  }
}

pub inline fn Matrix.get(self, row: Int, column: Int) -> u8 {
  require 0 <= row < @rows, 0 <= column < @columns

  if entry_bits(@field) == 4 {
    return u8((@blocks[column / 128 * @rows + row][column / 16 % 8] >> (4 * (column % 16))) & 15)
  }

  (cell, lane, shift) = (column / 512 * @rows + row, column / 64 % 8, column % 64)
  if @field is :gf2 { return u8((@blocks[cell][lane] >> shift) & 1) }
  u8((@blocks[2 * cell][lane] >> shift) & 1) + 2 * u8((@blocks[2 * cell + 1][lane] >> shift) & 1)
}

// Stores a number, wrapped around the field's prime.
pub inline fn Matrix.set(edit self, row: Int, column: Int, number: Int) {
  require 0 <= row < @rows, 0 <= column < @columns

  entry = u64(@field.reduce(number))
  if entry_bits(@field) == 4 {
    put_bits(
      edit @blocks[column / 128 * @rows + row][column / 16 % 8],
      15,
      entry,
      4 * (column % 16),
    )
    return
  }

  (cell, lane, shift) = (column / 512 * @rows + row, column / 64 % 8, column % 64)
  if @field is :gf2 {
    put_bits(edit @blocks[cell][lane], 1, entry, shift)
  } else {
    put_bits(edit @blocks[2 * cell][lane], 1, entry & 1, shift)
    put_bits(edit @blocks[2 * cell + 1][lane], 1, entry >> 1, shift)
  }
}

inline fn put_bits(edit word: u64, mask: u64, bits: u64, shift: Size) {
  word = (word & ~(mask << shift)) | (bits << shift)
}

pub fn Matrix.is_zero(self) -> Bool { block.are_zero(@blocks) }

pub fn Matrix.has_shape(self, field: Field, rows: Int, columns: Int) -> Bool {
  @field == field and @rows == rows and @columns == columns
}

pub fn Matrix.plus(self, other: Matrix) -> Matrix {
  require other.has_shape(@field, @rows, @columns)

  var sum = copy self
  sum.add_scaled(other, 1)
  sum
}

pub fn Matrix.scaled(self, factor: Int) -> Matrix {
  var multiple = Matrix.zero(@field, @rows, @columns)
  multiple.add_scaled(self, factor)
  multiple
}

// Adds `factor` times the other matrix, in place.
pub fn Matrix.add_scaled(edit self, other: Matrix, factor: Int) {
  require other.has_shape(@field, @rows, @columns)

  (field, entry) = (@field, @field.reduce(factor))
  if entry == 0 { return }
  @edit_bands(@whole(), Cost { of_cell: 4 }, (strip, top, edit cells, edit _scratch) => {
    source = other.band(strip, top, top + cells.size / planes(field))
    block.add_scaled_cells(field, edit cells, source, entry)
  })
}

internal fn Matrix.negate(edit self) { block.negate_cells(@field, edit @blocks) }

internal fn Matrix.add_to_diagonal(edit self, entry: u8) {
  require @rows == @columns

  for at in 0..@rows { @set(at, at, Int(@get(at, at)) + entry) }
}
