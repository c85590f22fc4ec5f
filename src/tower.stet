// A subspace that grows a few rows at a time.
//
// Clearing each new pivot from the whole basis would cost more than finding it did. So the basis is
// kept in levels, each a subspace of the quotient by those below, and a level is only merged into
// the one below once it's half as large.
import ./field { Field }
import ./matrix { Matrix }
import ./selection { Selection }
import ./subspace { Subspace }

pub type Tower {
  field: Field,
  width: Size,
  levels: List<Subspace>,
  // The columns where no level has a pivot.
  free: Selection,
}

pub fn Tower.new(field: Field, width: Size) -> Tower {
  Tower { field, width, levels: [], free: Selection.range(0, width) }
}

pub fn Tower.dimension(self) -> Size { @width - @free.size }

pub fn Tower.is_everything(self) -> Bool { @free.size == 0 }

// Grows the subspace to hold the rows, and returns a basis for what it gained. That has zeros in
// all the earlier pivot columns, which makes it cheaper to multiply.
pub fn Tower.add(edit self, take rows: Matrix) -> Matrix {
  for level in @levels { rows = level.project(rows) }
  if rows.is_zero() { return Matrix.zero(@field, 0, @width) }

  var top = Subspace.of(rows)
  gained = top.basis_within(@free, @width)
  @free = @free.at(top.free)
  while @levels.last() is some(below)
      and below.dimension() <= max(2 * top.dimension(), smallest_level) {
    top = below.extended(top)
    @levels.pop()
  }

  @levels.push(top)
  gained
}

const smallest_level = 32

pub fn Tower.subspace(take self) -> Subspace {
  var top = @levels.pop() else return Subspace.zero(@field, @width)
  while @levels.pop() is some(below) { top = below.extended(top) }
  top
}
