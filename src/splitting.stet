// Splits again and again, and keeps track of the basis.
import random
import ./decomposition { Decomposition, Piece, Verdict }
import ./matrix { Matrix }
import ./representation { Representation }
import ./search { search }

// The same options and matrices always give the same result.
pub data Options {
  seed: Int = 0,
  // How many random combinations to try on a piece before leaving it undecided.
  attempts: Size = 100,
}

// A piece that hasn't been searched yet. Each row of `basis` is a vector of the original space that
// stands for one of the piece's unit vectors.
type Layer { action: Representation, basis: Matrix }

// Returns what the search found, which is for the caller to check.
pub fn propose(whole: Representation, options: Options) -> Decomposition {
  var rng = random.new(options.seed)
  var pieces = List<Piece>(), basis = Matrix.zero(whole.field, 0, whole.dimension)
  var pending = List<Layer>()
  if whole.dimension > 0 {
    pending.push(Layer { action: whole, basis: Matrix.identity(whole.field, whole.dimension) })
  }

  while pending.pop() is some(layer) {
    verdict: Verdict = match search(layer.action, options.attempts, edit rng) {
      some(:subspace(span)) => {
        // The subspace goes on top, since its pieces have to come before the quotient's.
        quotient = layer.action.quotient_by(span)
        pending.push(Layer { action: quotient, basis: layer.basis.rows_at(span.free) })

        inside = layer.action.restricted_to(span)
        pending.push(Layer { action: inside, basis: span.basis().times(layer.basis) })
        continue
      }
      some(:proof(certificate)) => :irreducible(certificate)
      none => :undecided
    }

    basis.append(layer.basis)
    pieces.push(Piece { action: layer.action, verdict })
  }

  inverse = basis.inverse() else panic("a subspace and its free columns make up a basis")
  Decomposition { basis, inverse, pieces }
}
