// Turns a split into the one for some of its matrices, which are picked by their places.
import ./certificate { Certificate, Gap }
import ./combination { Step }
import ./decomposition { Decomposition, Misfit, Piece, Verdict, are_certified }
import ./representation { Representation }
import ./search { certify }

// Why a split's matrices can't be picked. A piece is named by its index.
pub type Unpickable = no_places | no_such_place(Int) | bad_certificate(Int, Gap) | misfit(Misfit)

Unpickable is Shown {
  fn text(self) -> Text {
    match self {
      :no_places => "the list of places is empty"
      :no_such_place(place) => "there's no matrix at place {place}"
      :bad_certificate(piece, gap) => "for piece {piece}, {gap}"
      :misfit(reason) => "{reason}"
    }
  }
}

pub fn pick(found: Decomposition, places: [Int]) -> Decomposition fails Unpickable {
  claim succeeds == (can_pick(found.pieces, places) and found.adds_up())
  claim if succeeds {
    result.is_picked_from(found, places) and are_certified(result.pieces)
  }

  claim if succeeds and every piece in found.pieces { is_every_place(places, piece) } {
    result == found
  }

  check_pickable(found.pieces, places)
  found.check_adds_up() catch reason { fail :misfit(reason) }
  pieces = found.pieces.map(piece => picked_piece(piece, places))
  Decomposition { basis: found.basis, inverse: found.inverse, pieces }
}

fn check_pickable(pieces: [Piece], places: [Int]) fails Unpickable {
  claim succeeds == can_pick(pieces, places)

  // What it blames is at fault.
  claim (fails :no_places) == places.is_empty()
  claim if fails :no_such_place(place) { places.has(place) and not have_place(pieces, place) }
  claim if fails :bad_certificate(index, _) {
    0 <= index < pieces.size and not pieces[index].is_sound()
  }

  if places.is_empty() { fail :no_places }
  for place in places {
    if place < 0 or pieces.any(piece => place >= piece.action.generators.size) {
      fail :no_such_place(place)
    }
  }

  for index, piece in pieces {
    piece.check_certificate() catch gap { fail :bad_certificate(index, gap) }
  }
}

fn picked_piece(piece: Piece, places: [Int]) -> Piece {
  claim result.is_picked_from(piece, places)
  claim result.is_sound()
  claim if piece.is_sound() and is_every_place(places, piece) { result == piece }

  action = piece.action.picked(places)
  :irreducible(certificate) = piece.verdict else return Piece { action, verdict: :undecided }
  Piece { verdict: verdict_on(action, reweighted(certificate, places)), action }
}

// Leaving a matrix out may spoil the certificate, and may even make the piece reducible.
fn verdict_on(action: Representation, take candidate: Certificate) -> Verdict {
  claim if result is :irreducible(certificate) { certificate.is_accepted_for(action) }
  claim if (old candidate).is_accepted_for(action) { result == :irreducible(old candidate) }

  candidate.check(action) catch _ {
    certificate = certify(action) else return :undecided
    return :irreducible(certificate)
  }

  :irreducible(candidate)
}

// If no matrix is left out, this has the same combination and spins, so it's still a proof.
fn reweighted(certificate: Certificate, places: [Int]) -> Certificate {
  claim if every step in certificate.steps { keeps(places, step) } { result == certificate }

  Certificate { ..certificate, steps: certificate.steps.map(step => picked_step(step, places)) }
}

fn picked_step(step: Step, places: [Int]) -> Step {
  claim if keeps(places, step) { result == step }

  Step {
    left: picked_weights(step.left, places),
    right: picked_weights(step.right, places),
    added: picked_weights(step.added, places),
  }
}

// A repeated matrix gets its weight only once, and the identity's stays last.
fn picked_weights(weights: [u8], places: [Int]) -> List<u8> {
  claim if places == range_list(0, weights.size - 1) { result == weights }

  var unused = copy weights, picked = List<u8>()
  for at, place in places {
    invariant if places == range_list(0, weights.size - 1) {
      picked == weights[..at]
        and every later in at..weights.size { unused[later] == weights[later] }
    }

    picked.push(replace(edit unused[place], 0))
  }

  picked + [weights[weights.size - 1]]
}

// The claims are written in terms of these definitions, which are never compiled.

pub spec fn can_pick(pieces: [Piece], places: [Int]) -> Bool {
  places.size > 0
    and (every place in places { have_place(pieces, place) })
    and are_certified(pieces)
}

spec fn have_place(pieces: [Piece], place: Int) -> Bool {
  place >= 0 and every piece in pieces { place < piece.action.generators.size }
}

spec fn is_every_place(places: [Int], piece: Piece) -> Bool {
  places == range_list(0, piece.action.generators.size)
}

spec fn keeps(places: [Int], step: Step) -> Bool {
  step.left.size == step.right.size == step.added.size
    and places == range_list(0, step.left.size - 1)
}
