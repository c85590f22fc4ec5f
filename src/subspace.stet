// Subspaces of row vectors.
import ./field { Field }
import ./matrix { Matrix }
import ./selection { Selection }

// The basis has a row for each pivot column, with a 1 there and zeros in the other pivot columns.
// So a member's coordinates are just its entries in those columns. The unit vectors of the free
// columns stand for a basis of the quotient.
pub type Subspace {
  pub readonly pivots: Selection,
  pub readonly free: Selection,
  // Where each pivot's unit vector goes in the quotient. That's minus the basis's free columns.
  pub readonly images: Matrix,
}

pub fn Subspace.zero(field: Field, width: Size) -> Subspace {
  Subspace.with_first_pivots(Matrix.zero(field, 0, width))
}

// Returns the subspace that the rows span, with a basis in reduced row echelon form.
pub fn Subspace.of(take rows: Matrix) -> Subspace {
  width = rows.columns
  (pivots, images) = rows.reduce()
  Subspace { free: pivots.complement(width), pivots, images }
}

// Returns the subspace whose basis is the identity, with minus the images beside it.
pub fn Subspace.with_first_pivots(take images: Matrix) -> Subspace {
  free = Selection.range(images.rows, images.rows + images.columns)
  Subspace { pivots: Selection.range(0, images.rows), free, images }
}

pub fn Subspace.dimension(self) -> Size { @pivots.size }

// Returns the dimension of the whole space.
pub fn Subspace.width(self) -> Size { @pivots.size + @free.size }

pub fn Subspace.is_everything(self) -> Bool { @free.size == 0 }

pub fn Subspace.basis(self) -> Matrix { @basis_within(Selection.range(0, @width()), @width()) }

// Returns the basis with its entries in these columns of longer rows.
pub fn Subspace.basis_within(self, columns: Selection, width: Size) -> Matrix {
  var basis = Matrix.zero(@images.field, @dimension(), width)
  basis.put_columns(columns.at(@free), @images)
  basis.negate()
  for run in columns.at(@pivots).runs {
    for at in 0..run.count { basis.set(run.place + at, run.start + at, 1) }
  }

  basis
}

// Returns each row's coordinates in the quotient by this subspace.
pub fn Subspace.project(self, rows: Matrix) -> Matrix {
  claim result.has_shape(rows.field, rows.rows, @free.size)

  var projected = rows.columns_at(@free)
  if not @is_everything() { projected.add_product(rows.columns_at(@pivots), @images) }
  projected
}

// Returns the vectors that go into `above`, which is a subspace of the quotient.
pub fn Subspace.extended(self, above: Subspace) -> Subspace {
  free = @free.at(above.free)
  pivots = free.complement(@width())
  places = pivots.places_of(@pivots)
  var images = Matrix.zero(@images.field, pivots.size, free.size)
  images.put_rows(places, above.project(@images))
  images.put_rows(places.complement(pivots.size), above.images)
  Subspace { pivots, free, images }
}

// Returns the vectors whose dot product with every member is zero.
pub fn Subspace.annihilator(self) -> Subspace {
  var images = @images.transposed()
  images.negate()
  Subspace { pivots: @free, free: @pivots, images }
}
