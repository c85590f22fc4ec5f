// The random search for one preserved subspace, or for a proof that there is none.
import random { Rng }
import ./certificate { Certificate, for_a_line, norton_test }
import ./matrix { Matrix }
import ./polynomial { Polynomial, shortest_recurrence }
import ./representation { Representation }
import ./subspace { Subspace }
import ./tower { Tower }
import ./word { Word, random_step }

// A subspace that's found is neither zero nor the whole space.
internal type Finding = subspace(Subspace) | proof(Certificate)

// Returns none if that many random combinations settle nothing.
internal fn search(action: Representation, attempts: Size, edit rng: Rng) -> Finding? {
  if action.dimension == 1 { return :proof(for_a_line(action)) }

  var word = Word(action)
  for attempt in 0..attempts {
    word = word.then(action, random_step(action, edit rng))
    element = word.element
    factor = singular_factor(element, edit rng) else continue
    singular = factor.at(element)
    vectors = singular.null_space()
    vector = vectors.row_range(0, 1)
    match norton_test(action, word, factor.coefficients, vector) {
      :proof(certificate) => return :proof(certificate)
      :subspace(span) => return :subspace(enlarged(action, span, singular, vectors))
      :dual_subspace(span, _) => return :subspace(span.subspace().annihilator())
      :nothing => {}
    }

    if attempt >= attempts_before_commutators {
      other = random_step(action, edit rng).apply(action, copy element)
      twisted = action.spin(commutator_seed(vector, element, other, singular))
      if twisted.dimension() > 0 and not twisted.is_everything() {
        return :subspace(twisted.subspace())
      }
    }
  }

  none
}

// Commutators about double an attempt's cost, and few searches last long enough to need them.
const attempts_before_commutators = 6

// Where copies of one piece over a large field are twisted together, hardly any null vector lies in
// a preserved subspace. Ivanyos and Lux showed that its image under a commutator usually does, once
// that's projected back onto the space that powers of the singular matrix send to zero.
fn commutator_seed(
  vector: Matrix,
  element: Matrix,
  other: Matrix,
  take singular: Matrix,
) -> Matrix {
  var image = vector.times(other).times(element)
  image.add_scaled(vector.times(element).times(other), -1)

  for _ in 0..element.rows.bit_width() { singular = singular.times(singular) }
  var basis = singular.null_space(), projected = copy basis
  basis.append(singular.echelon_form())
  projected.append(Matrix.zero(basis.field, basis.rows - projected.rows, basis.columns))
  inverse = basis.inverse() else panic("a high power's null space and rows make up a basis")
  image.times(inverse).times(projected)
}

// Splitting costs the same however little comes off, so with many small pieces it pays to take off
// several at once. This grows a small subspace by the rest of the null vectors, and then by those
// of the singular matrix's powers. It stops short of the whole space.
fn enlarged(
  action: Representation,
  take span: Tower,
  take singular: Matrix,
  take vectors: Matrix,
) -> Subspace {
  var used = 1
  while 4 * span.dimension() < action.dimension {
    if used == vectors.rows {
      singular = singular.times(singular)
      vectors = singular.null_space()
      if vectors.rows == used { break }
    }

    used = min(2 * used, vectors.rows)
    var larger = copy span
    action.spin_onto(edit larger, vectors.row_range(0, used))
    if larger.is_everything() { break }
    span = larger
  }

  span.subspace()
}

fn random_vector(element: Matrix, edit rng: Rng) -> Matrix {
  Matrix.filled_by(element.field, 1, element.rows, (_, _) => rng.below(element.field.order))
}

// Returns an irreducible polynomial of low degree that's singular at the element, unless the random
// vectors are unlucky. It's Wiedemann's method: for any row u and column w, the shortest recurrence
// of the numbers u * element^i * w divides the element's minimal polynomial.
fn singular_factor(element: Matrix, edit rng: Rng) -> Polynomial? {
  // A product of matrices is far cheaper than its rows done one at a time, so u moves in jumps, and
  // w takes the steps in between.
  var jump = element.times(element)
  for _ in 1..squarings { jump = jump.times(jump) }
  jump_length = 1 << squarings
  rows = jump.orbit(random_vector(element, edit rng), 2 * element.rows / jump_length + 1)
  columns = element.transposed().orbit(random_vector(element, edit rng), jump_length)

  terms = rows.times(columns.transposed()).to_rows().flatten()
  recurrence = shortest_recurrence(element.field, terms.map(term => u8(term)))
  if recurrence.degree() < 1 { none } else { recurrence.factors()[0] }
}

// One more would cost more than it saves in products of a row and a matrix.
const squarings = 4
