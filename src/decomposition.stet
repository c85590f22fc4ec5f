// The result of splitting, and the check of it. Nothing here depends on how it was found.
part proofs/forms

import ./cell { wrapped }
import ./certificate { Certificate, Gap }
import ./matrix { Matrix }
import ./representation { Representation }
import ./selection { Selection }

// A piece that's undecided may or may not split further.
pub type Verdict = irreducible(Certificate) | undecided

// The smaller matrices, in the same order as the original ones.
pub data Piece { action: Representation, verdict: Verdict }

// An undecided piece has none, and passes.
internal fn Piece.check_certificate(self) fails Gap {
  claim succeeds == @is_sound()
  claim if fails {
    @verdict is :irreducible(certificate) and certificate.check(@action) fails
  }

  if @verdict is :irreducible(certificate) { certificate.check(@action) }
}

// For each original matrix g, `basis * g * inverse` has the pieces' matrices down its diagonal, and
// zeros above them.
pub data Decomposition { basis: Matrix, inverse: Matrix, pieces: List<Piece> }

// Why a decomposition is wrong. Pieces and matrices are named by their indexes.
pub type Flaw =
  | misshapen_piece(Int)
  | wrong_total
  | bad_basis
  | not_preserved(Int, Int)
  | wrong_block(Int, Int)
  | bad_certificate(Int, Gap)

Flaw is Shown {
  fn text(self) -> Text {
    match self {
      :misshapen_piece(piece) =>
        "piece {piece} is empty, or has the wrong field or count of matrices"
      :wrong_total => "the pieces' dimensions don't add up to the original"
      :bad_basis => "the basis and its inverse have the wrong shape, or aren't inverses"
      :not_preserved(piece, matrix) => "matrix {matrix} doesn't preserve piece {piece}'s subspace"
      :wrong_block(piece, matrix) => "matrix {matrix} doesn't act as piece {piece} says"
      :bad_certificate(piece, gap) => "for piece {piece}, {gap}"
    }
  }
}

// Why a split's parts can't belong together. A size is what the pieces' dimensions add up to, and a
// piece is named by its index.
pub type Misfit = basis_size(Int) | inverse_size(Int) | basis_field(Int) | inverse_field

Misfit is Shown {
  fn text(self) -> Text {
    match self {
      :basis_size(size) => "the basis isn't {size} by {size}, which is what the pieces add up to"
      :inverse_size(size) =>
        "the inverse isn't {size} by {size}, which is what the pieces add up to"
      :basis_field(piece) => "the basis isn't over piece {piece}'s field"
      :inverse_field => "the inverse isn't over the basis's field"
    }
  }
}

// Checks what can be told of the basis without the original matrices, or any arithmetic.
internal fn Decomposition.check_adds_up(self) fails Misfit {
  claim succeeds == @adds_up()

  @check_adds_up_to(@pieces.sum(piece => piece.action.dimension))
}

// This is for a caller that has already added up the pieces' dimensions.
fn Decomposition.check_adds_up_to(self, size: Int) fails Misfit {
  proved require size == total(@pieces)
  claim succeeds == @adds_up()
  claim never panics

  if @basis.rows != size or @basis.columns != size { fail :basis_size(size) }
  if @inverse.rows != size or @inverse.columns != size { fail :inverse_size(size) }
  for index, piece in @pieces {
    if piece.action.field != @basis.field { fail :basis_field(index) }
  }

  if @inverse.field != @basis.field { fail :inverse_field }
}

pub fn Decomposition.dimensions(self) -> List<Size> {
  claim result.size == @pieces.size
    and every index, piece in @pieces { result[index] == piece.action.dimension }

  @pieces.map(piece => piece.action.dimension)
}

// Returns whether every piece is irreducible, so that the pieces are the composition factors.
pub fn Decomposition.is_complete(self) -> Bool {
  claim result != any piece in @pieces { piece.verdict is :undecided }

  @pieces.all(piece => piece.verdict is :irreducible(_))
}

// A subspace of this many pieces was asked for, which is negative or more than there are.
pub data NoSuchSubspace { count: Int }

NoSuchSubspace is Shown {
  fn text(self) -> Text { "there's no subspace of {@count} pieces" }
}

// Returns a basis, as rows, of the preserved subspace that the first `count` pieces make up.
pub fn Decomposition.subspace(self, count: Int) -> Matrix fails Flaw | NoSuchSubspace {
  claim succeeds == (0 <= count <= @pieces.size and total(@pieces[..count]) <= @basis.rows)
  claim if succeeds {
    result.has_shape(@basis.field, total(@pieces[..count]), @basis.columns)
      and every row in 0..result.rows, column in 0..result.columns {
        result.entry(row, column) == @basis.entry(row, column)
      }
  }

  if not (0 <= count <= @pieces.size) { fail NoSuchSubspace { count } }
  rows = @pieces[..count].sum(piece => piece.action.dimension)
  if rows > @basis.rows { fail Flaw.bad_basis }
  @basis.row_range(0, rows)
}

// Returns only if this is a true decomposition of `whole`, and each certificate in it is sound.
pub fn Decomposition.check(self, whole: Representation) fails Flaw {
  claim if succeeds { @is_well_formed(whole) and @is_true_of(whole) }
  claim if succeeds {
    every piece in @pieces {
      if piece.verdict is :irreducible(certificate) { certificate.check(piece.action) succeeds }
    }
  }

  // The certificate that it blames is one that's wrong.
  claim if fails :bad_certificate(index, _) {
    0 <= index < @pieces.size
      and @pieces[index].verdict is :irreducible(certificate)
      and certificate.check(@pieces[index].action) fails
  }

  // It refuses nothing else.
  claim if @is_well_formed(whole) and @is_true_of(whole) and are_certified(@pieces) { succeeds }

  check_all_but_certificates(self, whole)
  for index, piece in @pieces {
    piece.check_certificate() catch gap { fail :bad_certificate(index, gap) }
  }
}

pub fn check_all_but_certificates(found: Decomposition, whole: Representation) fails Flaw {
  claim succeeds == (found.is_well_formed(whole) and found.is_true_of(whole))

  // Malformed evidence never gets as far as arithmetic, which might panic on it.
  claim before multiply_to_one(_, _) { found.is_well_formed(whole) }
  claim before check_generator(_, _, _) { found.is_well_formed(whole) }

  check_well_formed(found, whole)
  if not multiply_to_one(found.basis, found.inverse) { fail :bad_basis }

  for index, generator in whole.generators { check_generator(found, generator, index) }
}

fn multiply_to_one(basis: Matrix, inverse: Matrix) -> Bool {
  proved require inverse.columns == basis.rows
  claim result == are_inverses(basis, inverse)

  (product, one) = (basis.times(inverse), Matrix.identity(basis.field, basis.rows))
  proof matrix.equal_means_same_entries(product, one)
  product == one
}

fn check_generator(found: Decomposition, generator: Matrix, index: Int) fails Flaw {
  proved require found.basis.rows == total(found.pieces), found.inverse.columns == found.basis.rows
  proved require every piece in found.pieces { 0 <= index < piece.action.generators.size }
  claim succeeds == found.reveals(generator, index)

  images = found.basis.times(generator)
  form = images.times(found.inverse)
  proof form_is_schoolbook(found, generator, images, form)
  proof form_reveals(found, generator, form, index)
  check_blocks(form, found.pieces, index)
}

// Checks that the split adds up, and has the original's size, field and count of matrices.
fn check_well_formed(found: Decomposition, whole: Representation) fails Flaw {
  claim succeeds == found.is_well_formed(whole)
  claim never panics

  var remaining = whole.dimension
  for index, piece in found.pieces {
    action = piece.action
    is_alike = action.field == whole.field and action.generators.size == whole.generators.size
    if action.dimension == 0 or not is_alike { fail :misshapen_piece(index) }
    if action.dimension > remaining { fail :wrong_total }
    remaining -= action.dimension
  }

  if remaining != 0 { fail :wrong_total }
  found.check_adds_up_to(whole.dimension) catch _ { fail :bad_basis }

  // A split with no pieces still has a field.
  if found.basis.field != whole.field { fail :bad_basis }
}

// `form` is the generator with this index, in the new basis.
fn check_blocks(form: Matrix, pieces: [Piece], generator: Int) fails Flaw {
  proved require form.rows == total(pieces), form.columns == form.rows
  proved require every piece in pieces { 0 <= generator < piece.action.generators.size }
  claim succeeds == every index in 0..pieces.size { has_piece(form, pieces, index, generator) }

  var start = 0
  for index, piece in pieces {
    invariant start == total(pieces[..index])

    (size, block) = (piece.action.dimension, piece.action.generators[generator])
    if not has_zeros_beside(form, start, size) {
      prove not has_piece(form, pieces, index, generator)
      fail :not_preserved(index, generator)
    }

    if not has_block(form, start, block) {
      prove not has_piece(form, pieces, index, generator)
      fail :wrong_block(index, generator)
    }

    prove has_piece(form, pieces, index, generator)
    start += size
  }
}

// Returns whether there are only zeros to the right of a block on the diagonal.
fn has_zeros_beside(form: Matrix, start: Int, size: Int) -> Bool {
  require 0 <= start, start + size <= form.rows, size >= 0
  claim result == every row in start..start + size {
    every column in start + size..form.columns { form.get(row, column) == 0 }
  }

  form.rectangle(start, start + size, start + size, form.columns).is_zero()
}

fn has_block(form: Matrix, start: Int, block: Matrix) -> Bool {
  require 0 <= start, start + block.rows <= form.rows, start + block.columns <= form.columns
  require block.field == form.field
  claim result == every row in 0..block.rows {
    every column in 0..block.columns {
      form.get(start + row, start + column) == block.get(row, column)
    }
  }

  found = form.rectangle(start, start + block.rows, start, start + block.columns)
  proof matrix.equal_means_same_entries(found, block)
  found == block
}

// The claims are written in terms of these definitions, which are never compiled.

spec fn total(pieces: [Piece]) -> Int { pieces.sum(piece => piece.action.dimension) }

spec fn share_out(pieces: [Piece], whole: Representation) -> Bool {
  total(pieces) == whole.dimension and every piece in pieces {
    piece.action.dimension > 0
      and piece.action.field == whole.field
      and piece.action.generators.size == whole.generators.size
  }
}

// Says that the basis is invertible, and turns each original matrix into the pieces'.
pub spec fn Decomposition.is_true_of(self, whole: Representation) -> Bool {
  opaque

  are_inverses(@basis, @inverse)
    and every index, generator in whole.generators { @reveals(generator, index) }
}

spec fn are_inverses(basis: Matrix, inverse: Matrix) -> Bool {
  opaque

  every row in 0..basis.rows, column in 0..basis.rows {
    basis.product_entry(inverse, row, column) == Int(row == column)
  }
}

// Returns an entry of `basis * original * inverse`.
spec fn Decomposition.in_new_basis(self, original: Matrix, row: Int, column: Int) -> Int {
  opaque

  wrapped(
    @basis.field,
    range_list(0, original.columns)
      .sum(inner => @basis.product_entry(original, row, inner) * @inverse.entry(inner, column)),
  )
}

// Says that in the new basis, the original matrix with this index shows every piece.
spec fn Decomposition.reveals(self, original: Matrix, generator: Int) -> Bool {
  opaque

  every index in 0..@pieces.size { @shows(original, index, generator) }
}

spec fn Decomposition.shows(self, original: Matrix, index: Int, generator: Int) -> Bool {
  opaque

  shows_piece(@pieces, index, generator, (row, column) => @in_new_basis(original, row, column))
}

// Says that a piece's rows have its matrix on the diagonal, and only zeros to the right of that. So
// they never lead into a later piece, and the first few pieces make up a preserved subspace.
spec fn shows_piece(
  pieces: [Piece],
  index: Int,
  generator: Int,
  entry: fn(Int, Int) -> Int,
) -> Bool {
  block = pieces.get(index)?.action.generators.get(generator) else return false
  start = total(pieces[..index])
  end = start + block.rows
  (every row in start..end, column in end..total(pieces) { entry(row, column) == 0 })
    and every row in 0..block.rows, column in 0..block.rows {
      entry(start + row, start + column) == block.entry(row, column)
    }
}

// Says that every size and field fits, apart from those in certificates.
pub spec fn Decomposition.is_well_formed(self, whole: Representation) -> Bool {
  share_out(@pieces, whole) and @adds_up() and @basis.field == whole.field
}

// Says that the basis and its inverse are square, of the pieces' total dimension, and over their
// field. That's the part of `is_well_formed` that doesn't need the original matrices.
pub spec fn Decomposition.adds_up(self) -> Bool {
  total(@pieces) == @basis.rows == @basis.columns
    and @inverse.has_shape(@basis.field, @basis.rows, @basis.columns)
    and every piece in @pieces { piece.action.field == @basis.field }
}

// Says that the piece is undecided, or has a certificate that's accepted.
pub spec fn Piece.is_sound(self) -> Bool {
  opaque

  if @verdict is :irreducible(certificate) { certificate.is_accepted_for(@action) } else { true }
}

pub spec fn are_certified(pieces: [Piece]) -> Bool {
  every piece in pieces { piece.is_sound() }
}

// Says that only the pieces' matrices and verdicts differ, and that no undecided piece is
// certified.
pub spec fn Decomposition.is_picked_from(self, other: Decomposition, places: [Int]) -> Bool {
  @basis == other.basis
    and @inverse == other.inverse
    and @pieces.size == other.pieces.size
    and every index, piece in other.pieces { @pieces[index].is_picked_from(piece, places) }
}

pub spec fn Piece.is_picked_from(self, other: Piece, places: [Int]) -> Bool {
  @action.is_picked_from(other.action, places)
    and if other.verdict is :undecided { @verdict is :undecided }
}

// This is what lets `split` check the certificates and the rest at different times.
pub proof fn is_checked_in_parts(found: Decomposition, whole: Representation) {
  require check_all_but_certificates(found, whole) returns _, are_certified(found.pieces)
  claim found.check(whole) returns _

  prove every done in 0..found.pieces.size + 1 {
    Decomposition.check.given(found, whole).reaches(done)
  }
}
