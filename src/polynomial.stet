// Polynomials over a small prime field, and their irreducible factors.
import parallel
import random
import ./field { Field }
import ./matrix { Matrix }

// The constant comes first, and the last coefficient isn't zero.
pub type Polynomial { pub readonly field: Field, pub readonly coefficients: List<u8> }

Polynomial is Equal

pub fn Polynomial.new(field: Field, take coefficients: List<u8>) -> Polynomial {
  require coefficients.all(coefficient => coefficient < field.order)

  var polynomial = Polynomial { field, coefficients }
  polynomial.trim()
  polynomial
}

// Returns x to the given power.
pub fn Polynomial.monomial(field: Field, degree: Size) -> Polynomial {
  Polynomial { field, coefficients: List.filled(degree, u8(0)) + [1] }
}

// The degree of zero is -1.
pub fn Polynomial.degree(self) -> Int { @coefficients.size - 1 }

fn Polynomial.is_zero(self) -> Bool { @coefficients.is_empty() }

fn Polynomial.trim(edit self) {
  while @coefficients.last() == 0 { _ = @coefficients.pop() }
}

fn Polynomial.plus_scaled(take self, other: Polynomial, factor: Int) -> Polynomial {
  size = other.coefficients.size
  @coefficients.grow_to(size, 0)
  @field.add_scaled(edit @coefficients[..size], other.coefficients, @field.reduce(factor))
  @trim()
  self
}

// Returns the quotient and the remainder.
pub fn Polynomial.divided_by(take self, divisor: Polynomial) -> (Polynomial, Polynomial) {
  require not divisor.is_zero()

  divide(@field, edit @coefficients, divisor.coefficients)
  quotient = @coefficients.split_off(min(divisor.degree(), @coefficients.size))
  @trim()
  (Polynomial { field: @field, coefficients: quotient }, self)
}

fn Polynomial.modulo(take self, divisor: Polynomial) -> Polynomial {
  divide(@field, edit @coefficients, divisor.coefficients)
  @coefficients.truncate(divisor.degree())
  @trim()
  self
}

// Leaves the remainder at the start of the dividend, and the quotient after it.
simd fn divide(field: Field, edit dividend: [u8], divisor: [u8]) {
  degree = divisor.size - 1
  quotients = field.multiples()[field.invert(divisor[degree])]
  for power in reverse 0..dividend.size - degree {
    quotient = quotients[dividend[power + degree]]
    dividend[power + degree] = quotient
    field.add_scaled(
      edit dividend[power..power + degree],
      divisor[..degree],
      field.negate(quotient),
    )
  }
}

// Scales the polynomial so that its last coefficient is 1.
fn Polynomial.monic(self) -> Polynomial {
  require not @is_zero()

  zero = Polynomial { field: @field, coefficients: [] }
  zero.plus_scaled(self, @field.invert(@coefficients[@degree()]))
}

fn gcd(take a: Polynomial, take b: Polynomial) -> Polynomial {
  while not b.is_zero() {
    a = a.modulo(b)
    swap(edit a, edit b)
  }

  a.monic()
}

fn Polynomial.derivative(self) -> Polynomial {
  Polynomial(
    @field,
    List.filled_by(@degree(), power => @field.reduce((power + 1) * @coefficients[power + 1])),
  )
}

pub fn Polynomial.is_irreducible(self) -> Bool {
  if @degree() <= 1 { return @degree() == 1 }
  gcd(self, @derivative()).degree() == 0 and @berlekamp_matrix().rank() == @degree() - 1
}

// Returns the monic irreducible factors, each as often as it divides, with the lowest degrees
// first.
pub fn Polynomial.factors(self) -> List<Polynomial> {
  require @degree() >= 0

  var rest = @monic(), found = List<Polynomial>(), repeats = 1
  order = Int(@field.order)
  while rest.degree() > 0 {
    slope = rest.derivative()
    if slope.is_zero() {
      // Then f(x) is g(x^p), which is g(x)^p.
      rest.coefficients =
        List.filled_by(rest.degree() / order + 1, power => rest.coefficients[power * order])
      repeats *= order
    } else {
      repeated = gcd(rest, slope)
      found.append(rest.divided_by(repeated).0.distinct_factors().repeat(repeats))
      rest = repeated
    }
  }

  found.sorted_by(factor => (factor.degree(), factor.coefficients[..]))
}

// This is Berlekamp's method, for a monic polynomial with no repeated factor.
// allow(may-not-terminate): each part that a label picks out has fewer factors.
fn Polynomial.distinct_factors(self) -> List<Polynomial> {
  if @degree() <= 1 { return List.filled(@degree(), self) }
  labels = @berlekamp_matrix().null_space()
  if labels.rows == 1 { return [self] }

  // A label is a constant modulo each factor. Unless it's a constant itself, those aren't all
  // equal.
  var rng = random.new(0), label = Polynomial(@field, [])
  while label.degree() < 1 {
    weights = Matrix.filled_by(@field, 1, labels.rows, (_, _) => rng.below(@field.order))
    label = Polynomial(@field, weights.times(labels).entries_of(0))
  }

  order = Int(@field.order)
  if @degree() < least_shared_degree {
    return List.filled_by(order, constant => @factors_labeled(label, constant)).flatten()
  }

  parallel.filled_by(order, constant => @factors_labeled(label, constant)).flatten()
}

const least_shared_degree = 200

fn Polynomial.factors_labeled(self, label: Polynomial, constant: Int) -> List<Polynomial> {
  gcd(self, label.plus_scaled(Polynomial.monomial(@field, 0), -constant)).distinct_factors()
}

// Returns the matrix that takes a to a^p - a, modulo this polynomial. What it sends to zero are the
// polynomials that are a constant modulo each factor.
fn Polynomial.berlekamp_matrix(self) -> Matrix {
  (degree, order) = (@degree(), Int(@field.order))
  var matrix = Matrix.zero(@field, degree, degree)

  // Sliding a window down by p places multiplies what's in it by x^p.
  var powers = List.filled((order + 1) * degree, u8(0))
  powers[order * (degree - 1)] = 1
  for row in 0..degree {
    edit window = powers[order * (degree - 1 - row)..][..degree + order]
    divide(@field, edit window, @coefficients)
    matrix.put_entries(row, window[..degree])
  }

  matrix.add_to_diagonal(@field.order - 1)
  matrix
}

// Evaluates the polynomial at a square matrix, in about 2 * sqrt(degree) products. It's Horner's
// rule, applied to groups of coefficients (Paterson and Stockmeyer).
pub fn Polynomial.at(self, matrix: Matrix) -> Matrix {
  require matrix.field == @field, matrix.rows == matrix.columns

  if @coefficients is [constant, slope] {
    var linear = matrix.scaled(slope)
    linear.add_to_diagonal(constant)
    return linear
  }

  group = max(@degree(), 1).isqrt()
  leap = power_of(matrix, group)
  var value = Matrix.zero(@field, 0, matrix.rows)
  slabs = matrix.rows.ceil_div(most_rows_in_slab)
  for slab in 0..slabs {
    // powers[i] has this slab's rows of the matrix to the power i + 1.
    var powers: List<Matrix> = [
      matrix.row_range(slab * matrix.rows / slabs, (slab + 1) * matrix.rows / slabs),
    ]
    while powers.size < group { powers.push(powers[powers.size - 1].times(matrix)) }

    var rows = Matrix.zero(@field, powers[0].rows, matrix.rows)
    for start in reverse 0..@degree().ceil_div(group) {
      if not rows.is_zero() { rows = rows.times(leap) }
      for at, coefficient in @coefficients[1..].chunk_up_to(start, group) {
        rows.add_scaled(powers[at], coefficient)
      }
    }

    value.append(rows)
  }

  if @coefficients.first() is some(constant) { value.add_to_diagonal(constant) }
  value
}

// A group's whole powers could take a hundred times the matrix's memory, so they're made a slab of
// rows at a time. A thinner slab would spend too long filling a product's tables.
const most_rows_in_slab = 1024

fn power_of(matrix: Matrix, exponent: Int) -> Matrix {
  require exponent > 0

  var power = copy matrix
  for bit in reverse 0..exponent.bit_width() - 1 {
    power = power.times(power)
    if (exponent >> bit) & 1 == 1 { power = power.times(matrix) }
  }

  power
}
