// The result of splitting, and the check of it. Nothing here depends on how it was found.
import ./certificate { Certificate, Gap }
import ./matrix { Matrix }
import ./representation { Representation }
import ./selection { Selection }

// A piece that's undecided may or may not split further.
pub type Verdict = irreducible(Certificate) | undecided

// The smaller matrices, in the same order as the original ones.
pub data Piece { action: Representation, verdict: Verdict }

// For each original matrix g, `basis * g * inverse` has the pieces' matrices down its diagonal, and
// zeros above them.
pub data Decomposition { basis: Matrix, inverse: Matrix, pieces: List<Piece> }

// Why a decomposition is wrong. Pieces and matrices are named by their indexes.
pub type Flaw =
  | misshapen_piece(Int)
  | wrong_total
  | bad_basis
  | not_preserved(Int, Int)
  | wrong_block(Int, Int)
  | bad_certificate(Int, Gap)

Flaw is Shown {
  fn text(self) -> Text {
    match self {
      :misshapen_piece(piece) =>
        "piece {piece} is empty, or has the wrong field or count of matrices"
      :wrong_total => "the pieces' dimensions don't add up to the original"
      :bad_basis => "the basis and its inverse have the wrong shape, or aren't inverses"
      :not_preserved(piece, matrix) => "matrix {matrix} doesn't preserve piece {piece}'s subspace"
      :wrong_block(piece, matrix) => "matrix {matrix} doesn't act as piece {piece} says"
      :bad_certificate(piece, gap) => "for piece {piece}, {gap}"
    }
  }
}

pub fn Decomposition.dimensions(self) -> List<Size> {
  claim result.size == @pieces.size
    and every index, piece in @pieces { result[index] == piece.action.dimension }

  @pieces.map(piece => piece.action.dimension)
}

// Returns whether every piece is irreducible, so that the pieces are the composition factors.
pub fn Decomposition.is_complete(self) -> Bool {
  claim result != any piece in @pieces { piece.verdict is :undecided }

  @pieces.all(piece => piece.verdict is :irreducible(_))
}

// Returns a basis, as rows, of the preserved subspace that the first `count` pieces make up.
pub fn Decomposition.subspace(self, count: Int) -> Matrix {
  require 0 <= count <= @pieces.size
  claim result.has_shape(@basis.field, total(@pieces[..count]), @basis.columns)
  claim every row in 0..result.rows, column in 0..result.columns {
    result.entry(row, column) == @basis.entry(row, column)
  }

  @basis.row_range(0, @pieces[..count].sum(piece => piece.action.dimension))
}

// Returns only if this is a true decomposition of `whole`, and each certificate in it is sound.
pub fn Decomposition.check(self, whole: Representation) fails Flaw {
  claim if succeeds { share_out(@pieces, whole) }
  claim if succeeds {
    @basis.times(@inverse) == Matrix.identity(whole.field, whole.dimension)
  }

  claim if succeeds {
    every index, generator in whole.generators {
      check_blocks(@basis.times(generator).times(@inverse), @pieces, index) succeeds
    }
  }

  claim if succeeds {
    every piece in @pieces {
      if piece.verdict is :irreducible(certificate) { certificate.check(piece.action) succeeds }
    }
  }

  // It refuses nothing else.
  claim if check_form(self, whole) succeeds and are_certified(@pieces) { succeeds }

  check_form(self, whole)
  for index, piece in @pieces {
    if piece.verdict is :irreducible(certificate) {
      certificate.check(piece.action) catch gap { fail :bad_certificate(index, gap) }
    }
  }
}

// Checks everything but the certificates.
pub fn check_form(found: Decomposition, whole: Representation) fails Flaw {
  claim if succeeds { share_out(found.pieces, whole) }

  Decomposition { basis, inverse, pieces } = found
  check_shapes(pieces, whole)

  (field, size) = (whole.field, whole.dimension)
  if not basis.has_shape(field, size, size) { fail :bad_basis }
  if not inverse.has_shape(field, size, size) { fail :bad_basis }
  if basis.times(inverse) != Matrix.identity(field, size) { fail :bad_basis }

  for index, generator in whole.generators {
    check_blocks(basis.times(generator).times(inverse), pieces, index)
  }
}

fn check_shapes(pieces: [Piece], whole: Representation) fails Flaw {
  claim succeeds == share_out(pieces, whole)

  var remaining = whole.dimension
  for index, piece in pieces {
    action = piece.action
    is_alike = action.field == whole.field and action.generators.size == whole.generators.size
    if action.dimension == 0 or not is_alike { fail :misshapen_piece(index) }
    if action.dimension > remaining { fail :wrong_total }
    remaining -= action.dimension
  }

  if remaining != 0 { fail :wrong_total }
}

// `form` is the generator with this index, in the new basis.
fn check_blocks(form: Matrix, pieces: [Piece], generator: Int) fails Flaw {
  proved require form.rows == total(pieces), form.columns == form.rows
  proved require every piece in pieces { 0 <= generator < piece.action.generators.size }

  // No piece's rows lead into a later piece, so the first few pieces always make up a subspace that
  // the generator preserves.
  claim if succeeds {
    every index, piece in pieces {
      has_zeros_beside(form, total(pieces[..index]), piece.action.dimension)
        and has_block(form, total(pieces[..index]), piece.action.generators[generator])
    }
  }

  var start = 0
  for index, piece in pieces {
    invariant start == total(pieces[..index])

    size = piece.action.dimension
    if not has_zeros_beside(form, start, size) { fail :not_preserved(index, generator) }
    if not has_block(form, start, piece.action.generators[generator]) {
      fail :wrong_block(index, generator)
    }

    start += size
  }
}

// Returns whether there are only zeros to the right of a block on the diagonal.
fn has_zeros_beside(form: Matrix, start: Int, size: Int) -> Bool {
  require 0 <= start, start + size <= form.rows, size >= 0
  claim result == every row in start..start + size {
    every column in start + size..form.columns { form.get(row, column) == 0 }
  }

  form.rectangle(start, start + size, start + size, form.columns).is_zero()
}

fn has_block(form: Matrix, start: Int, block: Matrix) -> Bool {
  require 0 <= start, start + block.rows <= form.rows, start + block.columns <= form.columns
  require block.field == form.field
  claim result == every row in 0..block.rows {
    every column in 0..block.columns {
      form.get(start + row, start + column) == block.get(row, column)
    }
  }

  found = form.rectangle(start, start + block.rows, start, start + block.columns)
  proof matrix.equal_means_same_entries(found, block)
  found == block
}

// The claims are written in terms of these definitions, which are never compiled.

spec fn total(pieces: [Piece]) -> Int { pieces.sum(piece => piece.action.dimension) }

spec fn share_out(pieces: [Piece], whole: Representation) -> Bool {
  total(pieces) == whole.dimension and every piece in pieces {
    piece.action.dimension > 0
      and piece.action.field == whole.field
      and piece.action.generators.size == whole.generators.size
  }
}

pub spec fn are_certified(pieces: [Piece]) -> Bool {
  every piece in pieces {
    if piece.verdict is :irreducible(certificate) { certificate.is_accepted_for(piece.action) }
  }
}

// This is what lets `split` check the certificates and the rest at different times.
pub proof fn is_checked_in_parts(found: Decomposition, whole: Representation) {
  require check_form(found, whole) returns _, are_certified(found.pieces)
  claim found.check(whole) returns _

  prove every done in 0..found.pieces.size + 1 {
    Decomposition.check.given(found, whole).reaches(done)
  }
}
