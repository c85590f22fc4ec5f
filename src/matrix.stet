// Dense matrices over a small prime field.
//
// An entry takes one bit in GF(2), and one byte otherwise. Each row is padded with zeros to a whole
// number of 64-byte blocks, so vector code needs no special case for the end of a row.
part eliminate, product, rearrange

import ./field { Field, step_down }
import ./subspace { Subspace }

const block_size = 64

pub type Matrix {
  pub readonly field: Field,
  pub readonly rows: Size,
  pub readonly columns: Size,
  stride: Size,
  bytes: List<u8>,
}

Matrix is Equal

// The row with this index isn't as long as the first.
pub data RaggedRow { row: Int }

RaggedRow is Shown {
  fn text(self) -> Text { "row {@row} isn't as long as row 0" }
}

fn entry_bits(field: Field) -> Int {
  if field is :gf2 { 1 } else { 8 }
}

pub fn Matrix.zero(field: Field, rows: Size, columns: Size) -> Matrix {
  claim result.field == field and result.rows == rows and result.columns == columns

  stride = (columns * entry_bits(field)).ceil_div(8 * block_size) * block_size
  Matrix { field, rows, columns, stride, bytes: List.filled(rows * stride, u8(0)) }
}

pub fn Matrix.identity(field: Field, size: Size) -> Matrix {
  var identity = Matrix.zero(field, size, size)
  identity.add_to_diagonal(1)
  identity
}

// Makes a matrix of `entry(row, column)`, wrapped around the field's prime.
pub fn Matrix.filled_by(
  field: Field,
  rows: Size,
  columns: Size,
  entry: fn(Int, Int) -> Int,
) -> Matrix {
  var matrix = Matrix.zero(field, rows, columns)
  for row in 0..rows {
    for column in 0..columns { matrix.set(row, column, entry(row, column)) }
  }

  matrix
}

// Makes a matrix of these rows, whose entries are wrapped around the field's prime.
pub fn Matrix.from_rows(field: Field, rows: [List<Int>]) -> Matrix fails RaggedRow {
  columns = rows.first()?.size else 0
  if rows.find_where(row => row.size != columns) is some(row) { fail RaggedRow { row } }
  Matrix.filled_by(field, rows.size, columns, (row, column) => rows[row][column])
}

pub fn Matrix.to_rows(self) -> List<List<Int>> {
  List.filled_by(@rows, row => List.filled_by(@columns, column => Int(@get(row, column))))
}

// Prints a line for each row.
Matrix is Shown {
  fn text(self) -> Text {
    width = if @field.order > 10 { 2 } else { 1 }
    @to_rows().map(row => row.map(entry => "{entry}".pad_start(width)).join(" ")).join("\n")
  }
}

pub fn Matrix.get(self, row: Int, column: Int) -> u8 {
  require 0 <= row < @rows, 0 <= column < @columns

  if @field is not :gf2 { return @bytes[row * @stride + column] }
  (@bytes[row * @stride + column / 8] >> (column % 8)) & 1
}

// Stores a number, wrapped around the field's prime.
pub fn Matrix.set(edit self, row: Int, column: Int, number: Int) {
  require 0 <= row < @rows, 0 <= column < @columns

  entry = @field.reduce(number)
  if @field is :gf2 {
    edit byte = @bytes[row * @stride + column / 8]
    byte = (byte & ~(u8(1) << (column % 8))) | (entry << (column % 8))
  } else {
    @bytes[row * @stride + column] = entry
  }
}

pub fn Matrix.is_zero(self) -> Bool { @bytes.all(byte => byte == 0) }

pub fn Matrix.has_shape(self, field: Field, rows: Int, columns: Int) -> Bool {
  @field == field and @rows == rows and @columns == columns
}

pub fn Matrix.plus(self, other: Matrix) -> Matrix {
  require other.has_shape(@field, @rows, @columns)

  var sum = copy self
  sum.add_scaled(other, 1)
  sum
}

pub fn Matrix.scaled(self, factor: Int) -> Matrix {
  var multiple = Matrix.zero(@field, @rows, @columns)
  multiple.add_scaled(self, factor)
  multiple
}

// Adds `factor` times the other matrix, in place.
pub fn Matrix.add_scaled(edit self, other: Matrix, factor: Int) {
  require other.has_shape(@field, @rows, @columns)

  @field.add_scaled(edit @bytes, other.bytes, @field.reduce(factor))
}

internal fn Matrix.add_to_diagonal(edit self, entry: u8) {
  require @rows == @columns

  for at in 0..@rows { @set(at, at, Int(@get(at, at)) + entry) }
}
