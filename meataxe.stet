// Splits a matrix representation over a small prime field into smaller pieces, with evidence that
// can be checked.

pub module

import ./src/certificate
import ./src/decomposition
import ./src/field
import ./src/matrix
import ./src/representation
import ./src/splitting

pub type Field = field.Field
pub type Matrix = matrix.Matrix
pub type RaggedRow = matrix.RaggedRow
pub type Representation = representation.Representation
pub type Mismatch = representation.Mismatch
pub type Certificate = certificate.Certificate
pub type Step = certificate.Step
pub type Gap = certificate.Gap
pub type Decomposition = decomposition.Decomposition
pub type Piece = decomposition.Piece
pub type Verdict = decomposition.Verdict
pub type Flaw = decomposition.Flaw
pub type Options = splitting.Options

// Splits a representation as far as the search can. Each piece comes with a proof that it's
// irreducible, or else is undecided. The result has already passed `Decomposition.check`.
pub fn split(whole: Representation, options: Options = Options {}) -> Decomposition {
  claim result.check(whole) succeeds
  claim result.pieces.sum(piece => piece.action.dimension) == whole.dimension

  found = splitting.propose(whole, options)
  found.check(whole) catch flaw { panic("the search has a bug: {flaw}") }
  found
}
