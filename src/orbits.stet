// Finds null vectors from the orbit v, v * A, v * A^2, ... of one random vector.
//
// Say that m is the least polynomial with v * m(A) = 0. For each factor f of m, f(A) sends
// v * (m / f)(A) to zero, and that vector is a combination of the orbit's rows.
import random { Rng }
import ./field { Field }
import ./leads { Leads, Source }
import ./matrix { Matrix }
import ./polynomial { Polynomial }
import ./subspace { Subspace }

// An irreducible polynomial, whose value at the element sends the first group of leads to zero.
pub data NullVectors { factor: Polynomial, leads: Leads, source: Source }

// An orbit's rows, as far as they're independent, and the polynomial that gives the next.
type Orbit { rows: Matrix, relation: Polynomial }

// Returns none if the orbit is long, and then it has cost little.
pub fn from_short_orbit(element: Matrix, edit rng: Rng) -> NullVectors? {
  short_orbit(element, random_vector(element, edit rng)).map(orbit => orbit.null_vectors())
}

pub fn from_orbit(element: Matrix, edit rng: Rng) -> NullVectors {
  vector = random_vector(element, edit rng)
  (short_orbit(element, vector) else long_orbit(element, vector)).null_vectors()
}

// It isn't zero.
fn random_vector(element: Matrix, edit rng: Rng) -> Matrix {
  var vector =
    Matrix.filled_by(element.field, 1, element.rows, (_, _) => rng.below(element.field.order))
  if vector.is_zero() { vector.set(0, rng.below(element.rows), 1) }
  vector
}

// Where pieces are repeated, an orbit closes early, and a row at a time is the fastest way.
fn short_orbit(element: Matrix, vector: Matrix) -> Orbit? {
  most = min(max(element.rows / 16, 256), element.rows + 1)
  var rows = element.orbit(vector, min(most, 32))
  loop {
    if closed(rows) is some(orbit) { return orbit }
    if rows.rows == most { return none }
    next = rows.row_range(rows.rows - 1, rows.rows).times(element)
    rows.append(element.orbit(next, min(rows.rows, most - rows.rows)))
  }
}

// A product is cheaper than its rows are one at a time, so this moves several rows in each step.
fn long_orbit(element: Matrix, vector: Matrix) -> Orbit {
  var jump = copy element
  for _ in 0..squarings(element.field) { jump = jump.times(jump) }
  rows = jump.orbit(element.orbit(vector, 1 << squarings(element.field)), element.rows + 1)
  closed(rows) else panic("there are more rows than columns")
}

// By timing, one more would cost more than it saves.
table squarings(field: Field) -> Int {
  :gf2           => 5
  :gf3           => 5
  :gf5 or :gf7   => 4
  :gf11 or :gf13 => 1
}

// Returns none if the rows are independent.
fn closed(rows: Matrix) -> Orbit? {
  columns = Subspace.of(rows.transposed())
  if columns.is_everything() { return none }

  degree = columns.dimension()
  coefficients = List.filled_by(degree, power => columns.images.get(power, 0)) + [1]
  Orbit { rows: rows.row_range(0, degree), relation: Polynomial(rows.field, coefficients) }
}

// There's a group of leads for each factor. The first few groups always span a subspace that the
// element preserves: the part of the orbit that the product of their factors sends to zero. Each is
// sent to zero by a power of its own factor, so it can also be spun without the others.
fn Orbit.null_vectors(self) -> NullVectors {
  factors = @relation.factors()
  var weights = Matrix.zero(@rows.field, @rows.rows, @rows.rows), ends = List<Size>()
  var cofactor = copy @relation, top = 0
  for index, factor in factors {
    if index > 0 and factor != factors[index - 1] { cofactor = copy @relation }
    cofactor = cofactor.divided_by(factor).0
    var shifted = List.filled(factor.degree(), u8(0))
    shifted.extend(cofactor.coefficients)
    for power in 0..factor.degree() {
      weights.put_entries(top + power, shifted[factor.degree() - power..])
    }

    top += factor.degree()
    ends.push(top)
  }

  NullVectors {
    factor: factors[0],
    leads: Leads { rows: weights.times(@rows), ends },
    source: :orbit,
  }
}
