// Subspaces of row vectors.
//
// Elimination works on halves, so nearly all of it is done by matrix products. Each half works in
// the quotient by those before it, so rows get shorter as it goes.
import ./field { Field }
import ./matrix { Matrix }
import ./selection { Selection }

// The basis has a row for each pivot column, with a 1 there and zeros in the other pivot columns.
// So a member's coordinates are just its entries in those columns. The unit vectors of the free
// columns stand for a basis of the quotient.
pub type Subspace {
  pub readonly pivots: Selection,
  pub readonly free: Selection,
  // Where each pivot's unit vector goes in the quotient. That's minus the basis's free columns.
  pub readonly images: Matrix,
}

// Up to this many rows are reduced by row operations.
const rows_in_a_batch = 32

pub fn Subspace.zero(field: Field, width: Size) -> Subspace {
  Subspace {
    pivots: Selection.range(0, 0),
    free: Selection.range(0, width),
    images: Matrix.zero(field, 0, width),
  }
}

// Returns the subspace that the rows span, with a basis in reduced row echelon form.
pub fn Subspace.of(rows: Matrix) -> Subspace { Subspace.of_first(rows, rows.rows) }

fn Subspace.of_first(rows: Matrix, count: Size) -> Subspace {
  if count <= rows_in_a_batch {
    var batch = rows.row_range(0, count)
    pivots = batch.eliminate()
    free = pivots.complement(rows.columns)
    return Subspace { pivots, free, images: batch.columns_at(free) }
  }

  half = upper_half(count)
  upper = Subspace.of_first(rows, half)
  lower = upper.project_rows(rows, half, count)
  if lower.is_zero() { upper } else { upper.extended(Subspace.of_first(lower, count - half)) }
}

fn upper_half(count: Size) -> Size { (count / 2).round_up(rows_in_a_batch) }

// Returns `Subspace.of(rows).dimension()`, without putting the halves together.
pub fn rank_of(rows: Matrix) -> Size {
  if rows.is_zero() { return 0 }
  if rows.rows <= rows_in_a_batch { return Subspace.of(rows).dimension() }

  half = upper_half(rows.rows)
  upper = Subspace.of_first(rows, half)
  upper.dimension() + rank_of(upper.project_rows(rows, half, rows.rows))
}

pub fn Subspace.dimension(self) -> Size { @pivots.size }

// Returns the dimension of the whole space.
pub fn Subspace.width(self) -> Size { @pivots.size + @free.size }

pub fn Subspace.is_everything(self) -> Bool { @free.size == 0 }

pub fn Subspace.basis(self) -> Matrix { @basis_within(Selection.range(0, @width()), @width()) }

// Returns the basis with its entries in these columns of longer rows.
pub fn Subspace.basis_within(self, columns: Selection, width: Size) -> Matrix {
  var basis = Matrix.zero(@images.field, @dimension(), width)
  basis.put_columns(columns.at(@free), @images)
  basis.negate()
  for run in columns.at(@pivots).runs {
    for at in 0..run.count { basis.set(run.place + at, run.start + at, 1) }
  }

  basis
}

// Returns each row's coordinates in the quotient by this subspace.
pub fn Subspace.project(self, rows: Matrix) -> Matrix {
  claim result.has_shape(rows.field, rows.rows, @free.size)

  @project_rows(rows, 0, rows.rows)
}

fn Subspace.project_rows(self, rows: Matrix, start: Size, end: Size) -> Matrix {
  claim result.has_shape(rows.field, end - start, @free.size)

  var projected = rows.part(start, end, @free)
  if not @is_everything() {
    projected.add_product(rows.part(start, end, @pivots), @images)
  }

  projected
}

// Returns the vectors that go into `above`, which is a subspace of the quotient.
pub fn Subspace.extended(self, above: Subspace) -> Subspace {
  free = @free.at(above.free)
  pivots = free.complement(@width())
  places = pivots.places_of(@pivots)
  var images = Matrix.zero(@images.field, pivots.size, free.size)
  images.put_rows(places, above.project(@images))
  images.put_rows(places.complement(pivots.size), above.images)
  Subspace { pivots, free, images }
}

// Returns the vectors whose dot product with every member is zero.
pub fn Subspace.annihilator(self) -> Subspace {
  var images = @images.transposed()
  images.negate()
  Subspace { pivots: @free, free: @pivots, images }
}
