// The schoolbook's square matrices, as lists of rows. The claims about comparing are written in
// terms of these definitions, which are never compiled.
part proofs/laws

import ./cell { factor_may_wrap, sums_agree, wrapped }
import ./field { Field }
import ./matrix { Matrix }

pub spec data Square { rows: [[Int]] }

pub spec fn Square.at(self, row: Int, column: Int) -> Int {
  opaque

  if 0 <= row < @rows.size and 0 <= column < @rows[row].size { @rows[row][column] } else { 0 }
}

// All the squares of one size over one field.
pub spec data Ring { field: Field, size: Size }

pub spec fn Ring.has(self, a: Square) -> Bool {
  opaque

  a.rows.size == @size and every row in 0..@size {
    a.rows[row].size == @size and every column in 0..@size { 0 <= a.at(row, column) < @field.order }
  }
}

spec fn Ring.filled_by(self, entry: fn(Int, Int) -> Int) -> Square {
  claim every row in 0..@size, column in 0..@size {
    result.at(row, column) == wrapped(@field, entry(row, column))
  }

  claim @has(result)

  places = range_list(0, @size)
  Square { rows: places.map(row => places.map(column => wrapped(@field, entry(row, column)))) }
}

pub spec fn Ring.of(self, matrix: Matrix) -> Square {
  opaque

  claim @has(result) and every row in 0..@size, column in 0..@size {
    result.at(row, column) == wrapped(@field, matrix.entry(row, column))
  }

  @filled_by((row, column) => matrix.entry(row, column))
}

// Says that a matrix which the code has worked out is this square.
pub spec fn Ring.reads(self, matrix: Matrix, a: Square) -> Bool {
  matrix.has_shape(@field, @size, @size) and @of(matrix) == a
}

pub spec fn Ring.zero(self) -> Square {
  opaque

  claim @has(result) and every row in 0..@size, column in 0..@size { result.at(row, column) == 0 }

  @filled_by((_, _) => 0)
}

pub spec fn Ring.one(self) -> Square {
  opaque

  claim @has(result)
    and every row in 0..@size, column in 0..@size { result.at(row, column) == Int(row == column) }

  @filled_by((row, column) => Int(row == column))
}

// Returns `a + factor * b`.
pub spec fn Ring.plus(self, a: Square, factor: Int, b: Square) -> Square {
  opaque

  claim @has(result) and every row in 0..@size, column in 0..@size {
    result.at(row, column) == wrapped(@field, a.at(row, column) + factor * b.at(row, column))
  }

  @filled_by((row, column) => a.at(row, column) + factor * b.at(row, column))
}

pub spec fn Ring.times(self, a: Square, b: Square) -> Square {
  opaque

  claim @has(result) and every row in 0..@size, column in 0..@size {
    result.at(row, column) == wrapped(@field, @dot(a, b, row, column))
  }

  @filled_by((row, column) => @dot(a, b, row, column))
}

pub spec fn Ring.dot(self, a: Square, b: Square, row: Int, column: Int) -> Int {
  opaque

  range_list(0, @size).sum(inner => a.at(row, inner) * b.at(inner, column))
}

pub spec fn Ring.trace(self, a: Square) -> Int {
  opaque

  wrapped(@field, range_list(0, @size).sum(place => a.at(place, place)))
}

// A change of basis.
pub spec data Change { basis: Square, inverse: Square }

pub spec fn Ring.is_invertible(self, change: Change) -> Bool {
  @has(change.basis)
    and @has(change.inverse)
    and @times(change.basis, change.inverse) == @one()
    and @times(change.inverse, change.basis) == @one()
}

// Returns `basis * a * inverse`.
pub spec fn Ring.changed(self, change: Change, a: Square) -> Square {
  @times(@times(change.basis, a), change.inverse)
}
