// Proofs of irreducibility, by Norton's test in the form that Holt and Rees gave it.
//
// Take a combination A of the generators, and an irreducible polynomial f for which the null space
// of f(A) has the same dimension as f's degree. Then A preserves no smaller part of that null
// space, so a preserved subspace U holds all of it or none of it.
// - If it holds all, it holds `vector`. So if that spins to the whole space, U is the whole space.
// - If it holds none, f(A) maps U onto itself, so `covector` annihilates U. So if that spins to the
//   whole space under the transposes, U is zero.
import ./combination { Combination, Step, can_be_rebuilt, element_of }
import ./matrix { Matrix }
import ./polynomial { Polynomial }
import ./representation { Representation }
import ./subspace { Subspace }
import ./tower { Tower }

pub data Certificate {
  // These build A, starting from the zero matrix.
  steps: List<Step>,
  // The coefficients of f, with the constant first.
  polynomial: List<u8>,
  // A row that f(A) sends to zero.
  vector: Matrix,
  // A row that the transpose of f(A) sends to zero.
  covector: Matrix,
}

// Why a certificate proves nothing.
pub table Gap          | reason: Str {
  malformed            | "it has an entry, a size or a field that doesn't fit the matrices"
  reducible_polynomial | "its polynomial isn't irreducible"
  wrong_nullity        | "its null space's dimension isn't its polynomial's degree"
  not_sent_to_zero     | "one of its vectors isn't sent to zero"
  spins_to_less        | "one of its vectors doesn't spin to the whole space"
}

Gap is Shown {
  fn text(self) -> Text { "the certificate proves nothing, since {@reason}" }
}

// Returns only if the certificate proves that no subspace but zero and the whole is preserved.
pub fn Certificate.check(self, action: Representation) fails Gap {
  spec factor = Polynomial.new(action.field, @polynomial)
  spec element = element_of(action, @steps)
  spec singular = factor.at(element)

  // Malformed evidence is refused before any arithmetic, which might panic on it.
  claim (fails :malformed) == not @is_well_formed(action)
  claim before Polynomial.new(_, _) { @is_well_formed(action) }
  claim before element_of(_, _) { @is_well_formed(action) }

  // These are Norton's conditions, and it asks for no others.
  // - What a combination, a polynomial, a reduction and a spin work out is only tested.
  claim succeeds
    == (@is_well_formed(action)
      and factor.degree() <= action.dimension
      and factor.is_irreducible()
      and Subspace.of(singular).free.size == factor.degree()
      and has_zero_product(@vector, singular)
      and has_zero_product(@covector, singular.transposed())
      and spin(action, element, factor, @vector).is_everything()
      and spin_dual(action, element, factor, @covector).is_everything())

  if not @fits(action) { fail :malformed }

  factor = Polynomial.new(action.field, @polynomial)
  if factor.degree() > action.dimension { fail :wrong_nullity }
  if not factor.is_irreducible() { fail :reducible_polynomial }

  element = element_of(action, @steps)
  singular = factor.at(element)
  if Subspace.of(singular).free.size != factor.degree() { fail :wrong_nullity }
  if not @is_sent_to_zero(singular) { fail :not_sent_to_zero }
  if not spin(action, element, factor, @vector).is_everything() { fail :spins_to_less }
  if not spin_dual(action, element, factor, @covector).is_everything() { fail :spins_to_less }
}

fn Certificate.is_sent_to_zero(self, singular: Matrix) -> Bool {
  sends_to_zero(singular, @vector) and sends_to_zero(singular.transposed(), @covector)
}

fn sends_to_zero(matrix: Matrix, rows: Matrix) -> Bool {
  claim result == has_zero_product(rows, matrix)

  rows.times(matrix).is_zero()
}

// A vector's images under the element are in its spin anyway, and starting with them saves rounds.
fn spin(action: Representation, element: Matrix, factor: Polynomial, vector: Matrix) -> Tower {
  action.spin(element.orbit(vector, factor.degree()))
}

fn spin_dual(
  action: Representation,
  element: Matrix,
  factor: Polynomial,
  covector: Matrix,
) -> Tower {
  seeds = if factor.degree() == 1 {
    covector
  } else {
    element.transposed().orbit(covector, factor.degree())
  }

  action.transposed().spin(seeds)
}

// How Norton's test ended.
internal type Trial =
  | proof(Certificate)
  // The vector spins to this, which isn't everything.
  | subspace(Tower)
  // The same under the transposes, for the first of these null covectors.
  | dual_subspace(Tower, Matrix)
  | nothing

// Runs Norton's test on a vector that the factor's value at the element sends to zero. A proof has
// been through each of `check`'s tests here, so that a split doesn't have to run them twice.
internal fn norton_test(
  action: Representation,
  combination: Combination,
  polynomial: List<u8>,
  vector: Matrix,
) -> Trial {
  proved require combination.is_of(action)
  claim if result is :proof(certificate) { certificate.is_accepted_for(action) }

  proof can_be_rebuilt(combination, action)
  factor = Polynomial.new(action.field, polynomial)
  span = spin(action, combination.element, factor, vector)
  if not span.is_everything() { return :subspace(span) }

  singular = factor.at(combination.element)
  rows = Subspace.of(singular)
  covectors = rows.annihilator().basis()
  certificate = Certificate {
    steps: combination.steps,
    polynomial,
    vector,
    covector: covectors.row_range(0, 1),
  }

  is_sent_to_zero = certificate.is_sent_to_zero(singular)
  _ = take singular

  dual_span = spin_dual(action, combination.element, factor, certificate.covector)
  if not dual_span.is_everything() { return :dual_subspace(dual_span, covectors) }
  if rows.free.size != factor.degree() { return :nothing }

  is_sound = is_sent_to_zero
    and certificate.fits(action)
    and factor.degree() <= action.dimension
    and factor.is_irreducible()
  if not is_sound { panic("the search has a bug: it found a bad certificate") }
  :proof(certificate)
}

fn Certificate.fits(self, action: Representation) -> Bool {
  claim result == @is_well_formed(action)
  claim never panics

  @steps.all(step => step.fits(action.field, action.generators.size))
    and @polynomial.all(coefficient => coefficient < action.field.order)
    and @vector.has_shape(action.field, 1, action.dimension)
    and @covector.has_shape(action.field, 1, action.dimension)
}

// A line has no smaller subspace. This says so in the same form as any other proof, with A = 0.
internal fn for_a_line(action: Representation) -> Certificate {
  claim result.is_accepted_for(action)

  one = Matrix.identity(action.field, 1)
  certificate = Certificate { steps: [], polynomial: [0, 1], vector: one, covector: one }
  certificate.check(action) catch gap { panic("that isn't a line: {gap}") }
  certificate
}

// The claims are written in terms of these definitions, which are never compiled.

pub spec fn Certificate.is_well_formed(self, action: Representation) -> Bool {
  @vector.has_shape(action.field, 1, action.dimension)
    and @covector.has_shape(action.field, 1, action.dimension)
    and (every coefficient in @polynomial { coefficient < action.field.order })
    and every step in @steps {
      weigh(step.left, action) and weigh(step.right, action) and weigh(step.added, action)
    }
}

spec fn weigh(weights: [u8], action: Representation) -> Bool {
  weights.size == action.generators.size + 1
    and every weight in weights { weight < action.field.order }
}

spec fn has_zero_product(left: Matrix, right: Matrix) -> Bool {
  every row in 0..left.rows, column in 0..right.columns {
    left.product_entry(right, row, column) == 0
  }
}

// Says that `check` runs to its end: it doesn't fail, panic or loop forever.
internal spec fn Certificate.is_accepted_for(self, action: Representation) -> Bool {
  @check(action) returns _
}
