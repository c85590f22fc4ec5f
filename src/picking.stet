// Turns a split into the one for some of its matrices, which are picked by their places.
import ./certificate { Certificate, Gap }
import ./decomposition { Decomposition, Piece, Verdict }
import ./representation { Representation }
import ./search { certify }
import ./word { Step }

// Why a split's matrices can't be picked. A piece is named by its index.
pub type Unpickable = no_places | no_such_place(Int) | bad_certificate(Int, Gap)

Unpickable is Shown {
  fn text(self) -> Text {
    match self {
      :no_places => "the list of places is empty"
      :no_such_place(place) => "there's no matrix at place {place}"
      :bad_certificate(piece, gap) => "for piece {piece}, {gap}"
    }
  }
}

pub fn pick(found: Decomposition, places: [Int]) -> Decomposition fails Unpickable {
  check_pickable(found.pieces, places)
  pieces = found.pieces.map(piece => picked_piece(piece, places))
  Decomposition { basis: found.basis, inverse: found.inverse, pieces }
}

fn check_pickable(pieces: [Piece], places: [Int]) fails Unpickable {
  if places.is_empty() { fail :no_places }
  for place in places {
    if place < 0 or pieces.any(piece => place >= piece.action.generators.size) {
      fail :no_such_place(place)
    }
  }

  for index, piece in pieces {
    piece.check_certificate() catch gap { fail :bad_certificate(index, gap) }
  }
}

fn picked_piece(piece: Piece, places: [Int]) -> Piece {
  action = piece.action.picked(places)
  :irreducible(certificate) = piece.verdict else return Piece { action, verdict: :undecided }
  Piece { verdict: verdict_on(action, reweighted(certificate, places)), action }
}

// Leaving a matrix out may spoil the certificate, and may even make the piece reducible.
fn verdict_on(action: Representation, take candidate: Certificate) -> Verdict {
  candidate.check(action) catch _ {
    certificate = certify(action) else return :undecided
    return :irreducible(certificate)
  }

  :irreducible(candidate)
}

// If no matrix is left out, this has the same combination and spins, so it's still a proof.
fn reweighted(certificate: Certificate, places: [Int]) -> Certificate {
  steps = certificate.steps.map(step => Step {
    left: picked_weights(step.left, places),
    right: picked_weights(step.right, places),
    added: picked_weights(step.added, places),
  })

  Certificate { ..certificate, steps }
}

// A repeated matrix gets its weight only once, and the identity's stays last.
fn picked_weights(weights: [u8], places: [Int]) -> List<u8> {
  var unused = copy weights, picked = List<u8>()
  for place in places { picked.push(replace(edit unused[place], 0)) }
  picked + [weights[weights.size - 1]]
}
