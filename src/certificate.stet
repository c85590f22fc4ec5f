// Proofs of irreducibility, by Norton's test in the form that Holt and Rees gave it.
//
// Take a combination A of the generators, and an irreducible polynomial f for which the null space
// of f(A) has the same dimension as f's degree. Then A preserves no smaller part of that null
// space, so a preserved subspace U holds all of it or none of it.
// - If it holds all, it holds `vector`. So if that spins to the whole space, U is the whole space.
// - If it holds none, f(A) maps U onto itself, so `covector` annihilates U. So if that spins to the
//   whole space under the transposes, U is zero.
import ./matrix { Matrix }
import ./polynomial { Polynomial }
import ./representation { Representation }

// Turns a combination A into (A + left) * (A + right) + added. Each list has a weight for each
// generator, and then one for the identity.
pub data Step { left: List<u8>, right: List<u8>, added: List<u8> }

pub data Certificate {
  // These build A, starting from the zero matrix.
  steps: List<Step>,
  // The coefficients of f, with the constant first.
  polynomial: List<u8>,
  // A row that f(A) sends to zero.
  vector: Matrix,
  // A row that the transpose of f(A) sends to zero.
  covector: Matrix,
}

// Why a certificate proves nothing.
pub table Gap          | reason: Str {
  malformed            | "it has an entry, a size or a field that doesn't fit the matrices"
  reducible_polynomial | "its polynomial isn't irreducible"
  wrong_nullity        | "its null space's dimension isn't its polynomial's degree"
  not_sent_to_zero     | "one of its vectors isn't sent to zero"
  spins_to_less        | "one of its vectors doesn't spin to the whole space"
}

Gap is Shown {
  fn text(self) -> Text { "the certificate proves nothing, since {@reason}" }
}

// Returns only if the certificate proves that no subspace but zero and the whole is preserved.
pub fn Certificate.check(self, action: Representation) fails Gap {
  if not @fits(action) { fail :malformed }

  factor = Polynomial.new(action.field, @polynomial)
  if factor.degree() > action.dimension { fail :wrong_nullity }
  if not factor.is_irreducible() { fail :reducible_polynomial }

  singular = factor.at(combination(action, @steps))
  if singular.rank() != action.dimension - factor.degree() { fail :wrong_nullity }
  if not @vector.times(singular).is_zero() { fail :not_sent_to_zero }
  if not @covector.times(singular.transposed()).is_zero() { fail :not_sent_to_zero }
  if not action.spin(@vector).is_everything() { fail :spins_to_less }
  if not action.transposed().spin(@covector).is_everything() { fail :spins_to_less }
}

fn Certificate.fits(self, action: Representation) -> Bool {
  @steps.all(step => step.fits(action))
    and @polynomial.all(coefficient => coefficient < action.field.order)
    and @vector.has_shape(action.field, 1, action.dimension)
    and @covector.has_shape(action.field, 1, action.dimension)
}

fn Step.fits(self, action: Representation) -> Bool {
  are_weights(action, @left) and are_weights(action, @right) and are_weights(action, @added)
}

fn are_weights(action: Representation, weights: [u8]) -> Bool {
  weights.size == action.generators.size + 1 and weights.all(weight => weight < action.field.order)
}

fn combination(action: Representation, steps: [Step]) -> Matrix {
  var element = Matrix.zero(action.field, action.dimension, action.dimension)
  for step in steps { element = step.apply(action, element) }
  element
}

// A step doubles the length of the words in the combination, for the price of one product.
internal fn Step.apply(self, action: Representation, take element: Matrix) -> Matrix {
  left = plus_weighted(copy element, action, @left)
  product = left.times(plus_weighted(element, action, @right))
  plus_weighted(product, action, @added)
}

fn plus_weighted(take sum: Matrix, action: Representation, weights: [u8]) -> Matrix {
  for index, generator in action.generators { sum.add_scaled(generator, weights[index]) }
  sum.add_to_diagonal(weights[action.generators.size])
  sum
}

// A line has no smaller subspace. This says so in the same form as any other proof, with A = 0.
internal fn for_a_line(action: Representation) -> Certificate {
  one = Matrix.identity(action.field, 1)
  Certificate { steps: [], polynomial: [0, 1], vector: one, covector: one }
}
