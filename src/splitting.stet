// Splits again and again, and keeps track of the basis.
import parallel
import random
import ./decomposition { Decomposition, Piece, Verdict, are_certified }
import ./leads { Division }
import ./matrix { Matrix }
import ./representation { Representation }
import ./search { Hints, search }
import ./selection { Selection }
import ./subspace { Subspace }

// The same options and matrices always give the same result.
pub data Options {
  seed: Int = 0,
  // How many random combinations to try on a piece before leaving it undecided.
  attempts: Size = 100,
}

// A piece that hasn't been searched yet. It has its own seed, so that it doesn't matter which core
// gets to it, or when.
type Layer { action: Representation, hints: Hints, options: Options }

// A preserved subspace, the action on it, and the action on the quotient.
type Cut { span: Subspace, inside: Layer, outside: Layer }

type Outcome = whole(Verdict) | cut(Cut)

// Returns what the search found, which is for the caller to check.
pub fn propose(whole: Representation, options: Options) -> Decomposition {
  claim are_certified(result.pieces)

  if whole.dimension == 0 {
    empty = Matrix.zero(whole.field, 0, 0)
    return Decomposition { basis: empty, inverse: empty, pieces: [] }
  }

  match examine(whole, Hints {}, options) {
    :whole(verdict) => one_piece(whole, verdict)
    :cut(cut) => cut.finish()
  }
}

fn Layer.finish(take self) -> Decomposition {
  claim are_certified(result.pieces)

  match examine(@action, take @hints, @options) {
    :whole(verdict) => one_piece(@action, verdict)
    :cut(cut) => {
      // A long chain of cuts mustn't keep every layer's matrices.
      _ = take @action
      cut.finish()
    }
  }
}

fn examine(action: Representation, take hints: Hints, options: Options) -> Outcome {
  claim if result is :whole(:irreducible(certificate)) { certificate.is_accepted_for(action) }

  var rng = random.new(options.seed)
  (history, size) = (hints.history, action.dimension)
  match search(action, hints, options.attempts, edit rng) {
    none => :whole(:undecided)
    some(:proof(certificate)) => :whole(:irreducible(certificate))
    some(:subspace(division)) => {
      Division { span, source, inside, outside } = take division
      :cut(Cut {
        inside: Layer {
          action: action.restricted_to(span),
          hints: Hints { leads: inside, history: history.after_cut(source, span.free.size, size) },
          options: options.reseeded(edit rng),
        },
        outside: Layer {
          action: action.quotient_by(span),
          hints: Hints {
            leads: outside,
            history: history.after_cut(source, span.dimension(), size),
          },
          options: options.reseeded(edit rng),
        },
        span,
      })
    }
  }
}

fn Options.reseeded(self, edit rng: random.Rng) -> Options {
  Options { ..self, seed: Int.wrap(rng.next()) }
}

fn one_piece(take action: Representation, take verdict: Verdict) -> Decomposition {
  proved require if verdict is :irreducible(certificate) { certificate.is_accepted_for(action) }
  claim are_certified(result.pieces)

  one = Matrix.identity(action.field, action.dimension)
  Decomposition { basis: one, inverse: one, pieces: [Piece { action, verdict }] }
}

// A smaller side is finished before another core could help.
const least_shared_dimension = 12

// allow(may-not-terminate): each side is smaller than what was cut.
fn Cut.finish(take self) -> Decomposition {
  claim are_certified(result.pieces)

  Cut { span, inside, outside } = take self
  if min(span.dimension(), span.free.size) < least_shared_dimension {
    return joined(span, inside.finish(), outside.finish())
  }

  var lower: Layer? = inside, upper: Layer? = outside
  (below, above) =
    parallel.both_complete(() => finish_once(edit lower), () => finish_once(edit upper))
  joined(span, below, above)
}

fn finish_once(edit layer: Layer?) -> Decomposition {
  claim are_certified(result.pieces)

  (layer.take() else panic("each side is only finished once")).finish()
}

// With the pivot columns first, the cut's basis is [I, -X; 0, I] and its inverse is [I, X; 0, I],
// where X is `span.images`. This multiplies those by the two sides' own.
fn joined(
  span: Subspace,
  take inside: Decomposition,
  take outside: Decomposition,
) -> Decomposition {
  proved require are_certified(inside.pieces), are_certified(outside.pieces)
  claim are_certified(result.pieces)

  (first, rest) =
    (Selection.range(0, span.dimension()), Selection.range(span.dimension(), span.width()))
  var corner = inside.basis.times(span.images)
  corner.negate()
  basis = triangular(
    (first, rest),
    (span.pivots, span.free),
    take inside.basis,
    corner,
    take outside.basis,
  )
  corner = span.images.times(outside.inverse)
  inverse = triangular(
    (span.pivots, span.free),
    (first, rest),
    take inside.inverse,
    corner,
    take outside.inverse,
  )
  var pieces = take inside.pieces
  pieces.append(take outside.pieces)
  Decomposition { basis, inverse, pieces }
}

// Returns [upper, corner; 0, lower], with the blocks in these rows and columns.
fn triangular(
  rows: (Selection, Selection),
  columns: (Selection, Selection),
  take upper: Matrix,
  take corner: Matrix,
  take lower: Matrix,
) -> Matrix {
  (field, size) = (upper.field, upper.rows + lower.rows)
  var whole = Matrix.zero(field, size, size), part = Matrix.zero(field, upper.rows, size)
  part.put_columns(columns.0, upper)
  part.put_columns(columns.1, corner)
  whole.put_rows(rows.0, part)
  part = Matrix.zero(field, lower.rows, size)
  part.put_columns(columns.1, lower)
  whole.put_rows(rows.1, part)
  whole
}
