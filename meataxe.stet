// Splits a matrix representation over a small prime field into smaller pieces, with evidence that
// can be checked.

pub module

import ./src/catalogue
import ./src/certificate
import ./src/combination
import ./src/comparison
import ./src/decomposition
import ./src/field
import ./src/matrix
import ./src/picking
import ./src/representation
import ./src/splitting
import ./src/tally

pub type Field = field.Field
pub type Matrix = matrix.Matrix
pub type RaggedRow = matrix.RaggedRow
pub type Representation = representation.Representation
pub type Mismatch = representation.Mismatch
pub type Certificate = certificate.Certificate
pub type Step = combination.Step
pub type Gap = certificate.Gap
pub type Decomposition = decomposition.Decomposition
pub type Piece = decomposition.Piece
pub type Verdict = decomposition.Verdict
pub type Flaw = decomposition.Flaw
pub type Misfit = decomposition.Misfit
pub type NoSuchSubspace = decomposition.NoSuchSubspace
pub type Options = splitting.Options
pub type Unpickable = picking.Unpickable
pub type Comparison = comparison.Comparison
pub type Incomparable = comparison.Incomparable
pub type ComparisonFlaw = comparison.ComparisonFlaw
pub type Catalogue = catalogue.Catalogue
pub type Kind = catalogue.Kind
pub type CatalogueFlaw = catalogue.CatalogueFlaw
pub type Refusal = catalogue.Refusal
pub type Tally = tally.Tally
pub type Match = tally.Match
pub type KindCount = tally.KindCount
pub type UndecidedPiece = tally.UndecidedPiece
pub type TallyFlaw = tally.TallyFlaw

// Splits a representation as far as the search can. Each piece comes with a proof that it's
// irreducible, or else is undecided. The result has passed each of `Decomposition.check`'s tests.
pub fn split(whole: Representation, options: Options = Options {}) -> Decomposition {
  // `check` accepts the result. The second line says so without supposing that it doesn't panic.
  claim result.check(whole) succeeds
  claim result.check(whole) returns _
  claim result.is_true_of(whole)
  claim result.pieces.sum(piece => piece.action.dimension) == whole.dimension

  // The certificates were checked as they were made, which leaves the rest.
  found = splitting.propose(whole, options)
  decomposition.check_all_but_certificates(found, whole) catch flaw {
    panic("the search has a bug: {flaw}")
  }

  proof decomposition.is_checked_in_parts(found, whole)
  found
}

// Returns the split for the matrices at these places, which count from 0 and may be repeated. A
// certified piece stays certified, unless those matrices alone would split it. Then it's undecided.
pub fn pick(found: Decomposition, places: [Int]) -> Decomposition fails Unpickable {
  claim succeeds == (picking.can_pick(found.pieces, places) and found.adds_up())
  claim if succeeds {
    result.is_picked_from(found, places) and decomposition.are_certified(result.pieces)
  }

  // A true split gives a true one. With the certificates above, that's all that `check` asks for.
  claim every whole: Representation, picked_whole: Representation {
    if succeeds
        and found.is_well_formed(whole)
        and found.is_true_of(whole)
        and picked_whole.is_picked_from(whole, places) {
      result.is_well_formed(picked_whole) and result.is_true_of(picked_whole)
    }
  } by {
    decomposition.picking_keeps_it_true(found, whole, places, result, picked_whole)
  }

  picking.pick(found, places)
}

// Tells whether two pieces are the same, which is only undecided if one of them is. The result has
// passed each of `Comparison.check`'s tests.
pub fn compare(first: Piece, second: Piece) -> Comparison fails Incomparable {
  claim succeeds == comparison.are_comparable(first, second)
  claim if succeeds {
    result.is_true_of(first, second) and result.check(first, second) succeeds
  }

  comparison.compare(first, second)
}
