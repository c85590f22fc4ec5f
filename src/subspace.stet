// Subspaces of row vectors.
//
// Elimination works on halves, so nearly all of it is done by matrix products.
import ./field { Field }
import ./matrix { Matrix }
import ./selection { Selection }

// The basis is in reduced row echelon form, and `pivots` has the column of each row's leading 1. So
// a member's coordinates are just its entries in those columns.
pub type Subspace { pub readonly basis: Matrix, pub readonly pivots: List<Int> }

// Up to this many rows are reduced by row operations.
const rows_in_a_batch = 32

pub fn Subspace.zero(field: Field, width: Size) -> Subspace {
  Subspace { basis: Matrix.zero(field, 0, width), pivots: [] }
}

// Returns the subspace that the rows span.
// allow(may-not-terminate): each call, whether direct or through `add`, has about half the rows.
pub fn Subspace.of(take rows: Matrix) -> Subspace {
  if rows.rows <= rows_in_a_batch {
    pivots = rows.eliminate()
    var span = Subspace { basis: rows, pivots }
    span.sort()
    return span
  }

  half = rows.rows / 2
  var span = Subspace.of(rows.row_range(0, half))
  _ = span.add(rows.row_range(half, rows.rows))
  span
}

pub fn Subspace.dimension(self) -> Size { @basis.rows }

pub fn Subspace.is_everything(self) -> Bool { @basis.rows == @basis.columns }

// Grows the subspace to hold the rows, and returns a basis for what it gained.
pub fn Subspace.add(edit self, take rows: Matrix) -> Matrix {
  if @is_everything() { return rows.row_range(0, 0) }

  @clear_pivots(edit rows)
  gained = Subspace.of(rows)
  gained.clear_pivots(edit @basis)
  @basis.append(gained.basis)
  @pivots.extend(gained.pivots)
  @sort()
  gained.basis
}

// Subtracts from each row the member that has the same entries in the pivot columns.
fn Subspace.clear_pivots(self, edit rows: Matrix) {
  if @pivots.is_empty() { return }
  rows.add_product(rows.columns_at(Selection.of(@pivots)).scaled(-1), @basis)
}

fn Subspace.sort(edit self) {
  if @pivots.is_sorted() { return }
  @basis = @basis.rows_at(Selection.of(@pivots.sorted_indexes((a, b) => a < b)))
  @pivots.sort()
}

// The unit vectors of these columns complete the basis, so they stand for a basis of the quotient.
pub fn Subspace.free_columns(self) -> List<Int> {
  var is_free = List.filled(@basis.columns, true)
  for pivot in @pivots { is_free[pivot] = false }
  List.filled_by(@basis.columns, column => column).filter(column => is_free[column])
}

// Returns the matrix that takes a vector to its coordinates in the quotient by this subspace.
pub fn Subspace.projection(self) -> Matrix {
  free = @free_columns()
  var images = @basis.columns_at(Selection.of(free)).scaled(-1)
  images.append(Matrix.identity(@basis.field, free.size))
  images.rows_at(Selection.of((@pivots + free).sorted_indexes((a, b) => a < b)))
}

// Returns a basis of the vectors whose dot product with every member is zero.
pub fn Subspace.annihilator(self) -> Matrix { @projection().transposed() }
