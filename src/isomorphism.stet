// Finds the matrix T that turns an irreducible action into another action, if there is one.
//
// The certificate's f(A) can be built in the other action too, and some null vector w of that has
// w * T == v, where v is the certificate's vector. Spinning w and v side by side then gives every
// u beside its u * T. Any other w spins to more than that.
import random
import ./certificate { Certificate }
import ./combination { element_of, random_step }
import ./matrix { Matrix }
import ./polynomial { Polynomial }
import ./representation { Representation }
import ./subspace { Subspace }

// Returns a T for which `T * a * inverse(T)` is the other's matrix, for each of the action's. The
// certificate has to be true, but the other action needn't be irreducible.
internal fn find(
  action: Representation,
  certificate: Certificate,
  other: Representation,
) -> Matrix? {
  if action.dimension != other.dimension { return none }
  if action == other { return Matrix.identity(action.field, action.dimension) }

  factor = Polynomial.new(action.field, certificate.polynomial)
  other_element = element_of(other, certificate.steps)
  singular = factor.at(other_element)
  null_space = singular.null_space()
  if null_space.rows != factor.degree() { return none }

  element = element_of(action, certificate.steps)
  pair = Pair { action, other, element, other_element, certificate, degree: factor.degree() }
  if pair.spin_with(null_space.row_range(0, 1)) is some(found) { return found }

  // A multiple of that vector would do no better.
  if pair.degree == 1 { return none }
  pair.solve(null_space, Subspace.of(singular).annihilator().basis().row_range(0, 1))
}

// Two actions, and the certificate's A in each. Both null spaces have the dimension `degree`.
type Pair {
  action: read Representation,
  other: read Representation,
  element: Matrix,
  other_element: Matrix,
  certificate: read Certificate,
  degree: Size,
}

// Returns the T that takes this vector, which isn't zero, to the certificate's.
fn Pair.spin_with(self, vector: Matrix) -> Matrix? {
  seeds = @other_element.orbit(vector, @degree).beside(@element.orbit(@certificate.vector, @degree))
  span = @other.beside(@action).spin(seeds)
  if span.dimension() != @action.dimension { return none }

  // The span's basis is the identity, with T beside it.
  span.subspace().images.scaled(-1)
}

// Very few of the null vectors may be a right w, so this finds one from linear equations.
//
// Take a null covector c of the other action, as a column. It's T * k, for some null covector k of
// the action. So v * X * k == w * Y * c, if any combination is X in the action and Y in the other.
// Each combination narrows down the pairs of k and w. Only those that come from a T survive all of
// them, since steps can build enough combinations to span every product of the generators.
fn Pair.solve(self, null_space: Matrix, other_covector: Matrix) -> Matrix? {
  other_covectors = @other_element.transposed().orbit(other_covector, @degree).transposed()

  // These rows are a basis of the pairs that are left, with -k in one matrix and w in the other.
  var covectors = @element.transposed().orbit(@certificate.covector, @degree)
  var vectors = Matrix.zero(@action.field, @degree, @action.dimension)
  covectors.append(vectors)
  vectors.append(null_space)

  var rng = random.new(0), x = copy @element, y = copy @other_element, is_untried = false
  while not covectors.is_zero() {
    step = random_step(@action, edit rng)
    (x, y) = (step.apply(@action, x), step.apply(@other, y))

    // There's an equation for the combination times each power of A.
    var errors = vectors.times(y.times(other_covectors))
    errors.add_product(
      covectors,
      @element.orbit(@certificate.vector.times(x), @degree).transposed(),
    )
    if not errors.is_zero() {
      kept = errors.null_space()
      (covectors, vectors, is_untried) = (kept.times(covectors), kept.times(vectors), true)
    } else if is_untried and not vectors.is_zero() {
      // A spin costs more than a step, so it waits until a step has ruled nothing out.
      if @spin_with(vectors.echelon_form().row_range(0, 1)) is some(found) { return found }
      is_untried = false
    }
  }

  none
}
