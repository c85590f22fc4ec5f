// Finds null vectors of A - c, for constants c. Most combinations have some, and they cost much
// less than a long orbit does.
import parallel
import random { Rng }
import ./leads { Leads }
import ./matrix { Matrix }
import ./orbits { NullVectors }
import ./polynomial { Polynomial }
import ./selection { Selection }
import ./subspace { Subspace }

// Returns none if it finds no eigenvalue in the field.
pub fn find(element: Matrix, edit rng: Rng) -> NullVectors? {
  if element.field.order >= 5 and element.rows >= least_for_all_at_once {
    all_at_once(element, edit rng)
  } else {
    one_at_a_time(element)
  }
}

const least_for_all_at_once = 150

fn linear_factor(element: Matrix, root: Int) -> Polynomial {
  Polynomial(element.field, [element.field.reduce(-root), 1])
}

type Eigenspace { value: Int, basis: Matrix }

// Norton's test is likeliest to settle the matter with the smallest null space, so that goes first.
fn gathered(element: Matrix, take spaces: List<Eigenspace>) -> NullVectors? {
  spaces.sort_by(space => space.basis.rows)
  value = try spaces.first()?.value
  var rows = Matrix.zero(element.field, 0, element.rows)
  for space in take spaces { rows.append(space.basis) }
  NullVectors {
    factor: linear_factor(element, value),
    leads: Leads.one_by_one(rows),
    source: :product,
  }
}

fn one_at_a_time(element: Matrix) -> NullVectors? {
  var spaces = List<Eigenspace>()
  for value in 0..element.field.order {
    var columns = element.transposed()
    columns.add_to_diagonal(element.field.negate(value))
    basis = Subspace.of(columns).annihilator().basis()
    nullity = basis.rows
    if nullity > 0 { spaces.push(Eigenspace { value, basis }) }

    // Two or three vectors are too many for a proof, and too few to suggest repeated pieces.
    if nullity == 1 or nullity > 3 { break }
  }

  gathered(element, spaces)
}

const powers = 4

// There are more only if some factor's null space is huge, and each would be worked on for nothing.
const most_spare_relations = 32

// Tries every constant for about the price of one product and one elimination.
//
// Take seeds X, a quarter as many as the dimension. Then X, X A, ..., X A^4 are too many to be
// independent, and their relations make a small matrix R(x) of polynomials. If y R(c) is zero, then
// y R(x) is (x - c) q(x), and q gives a combination of the X A^i that A - c sends to zero.
fn all_at_once(element: Matrix, edit rng: Rng) -> NullVectors? {
  (field, size) = (element.field, element.rows)
  seeds = sparse_seeds(element, (size + 2).ceil_div(powers), edit rng)
  count = seeds.dimension()
  first = seeds.basis()
  later = element.orbit(first.times(element), powers * count)

  // The seeds are in echelon form, so the relations can be found modulo those.
  relations = seeds.project(later).null_space()
  if relations.rows > count + most_spare_relations { return one_at_a_time(element) }
  var constants = relations.times(later.columns_at(seeds.pivots))
  constants.negate()
  coefficients = [constants] + List.filled_by(
    powers,
    power => relations.columns_at(Selection.range(power * count, (power + 1) * count)),
  )

  found = parallel.filled_by(Int(field.order), value => quotients_at(coefficients, value))
  var weights = Matrix.zero(field, 0, (powers + 1) * count)
  for quotients in found { weights.append(quotients) }
  var vectors = weights.columns_at(Selection.range(0, count)).times(first)
  vectors.add_product(weights.columns_at(Selection.range(count, weights.columns)), later)

  // With a few seeds to spare, a few of the combinations are zero.
  var spaces = List<Eigenspace>(), top = 0
  for value, quotients in found {
    basis = vectors.row_range(top, top + quotients.rows).echelon_form()
    if basis.rows > 0 { spaces.push(Eigenspace { value, basis }) }
    top += quotients.rows
  }

  gathered(element, spaces)
}

// A few entries in each column make seeds as good as random ones, and much cheaper to multiply.
fn sparse_seeds(element: Matrix, count: Size, edit rng: Rng) -> Subspace {
  var images = Matrix.zero(element.field, count, element.rows - count)
  for column in 0..images.columns {
    for _ in 0..4 {
      images.set(rng.below(count), column, 1 + rng.below(element.field.order - 1))
    }
  }

  Subspace.with_first_pivots(images)
}

// Returns the coefficients of q, side by side, for each y in a basis of R(value)'s null space.
fn quotients_at(coefficients: [Matrix], value: Int) -> Matrix {
  var total = copy coefficients[0]
  for power in 1..=powers { total.add_scaled(coefficients[power], value.pow(power)) }
  (solutions, count) = (total.null_space(), total.columns)

  var quotients = Matrix.zero(total.field, solutions.rows, (powers + 1) * count)
  var carry = Matrix.zero(total.field, solutions.rows, count)
  for power in reverse 0..powers {
    carry = carry.scaled(value)
    carry.add_product(solutions, coefficients[power + 1])
    quotients.put_columns(Selection.range(power * count, (power + 1) * count), carry)
  }

  quotients
}
