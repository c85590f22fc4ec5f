// Polynomials over a small prime field, with just enough factoring to find one irreducible factor.
import ./field { Field }
import ./matrix { Matrix }

// The constant comes first, and the last coefficient isn't zero.
pub type Polynomial { pub readonly field: Field, pub readonly coefficients: List<u8> }

Polynomial is Equal

pub fn Polynomial.new(field: Field, take coefficients: List<u8>) -> Polynomial {
  require coefficients.all(coefficient => coefficient < field.order)

  var polynomial = Polynomial { field, coefficients }
  polynomial.trim()
  polynomial
}

// Returns x to the given power.
pub fn Polynomial.monomial(field: Field, degree: Size) -> Polynomial {
  Polynomial { field, coefficients: List.filled(degree, u8(0)) + [1] }
}

// The degree of zero is -1.
pub fn Polynomial.degree(self) -> Int { @coefficients.size - 1 }

fn Polynomial.is_zero(self) -> Bool { @coefficients.is_empty() }

fn Polynomial.trim(edit self) {
  while @coefficients.last() == 0 { _ = @coefficients.pop() }
}

fn Polynomial.plus_scaled(take self, other: Polynomial, factor: Int) -> Polynomial {
  size = other.coefficients.size
  @coefficients.grow_to(size, 0)
  @field.add_scaled(edit @coefficients[..size], other.coefficients, @field.reduce(factor))
  @trim()
  self
}

// It's fastest with the shorter or sparser polynomial first.
fn Polynomial.times(self, other: Polynomial) -> Polynomial {
  size = other.coefficients.size
  var product = Polynomial {
    field: @field,
    coefficients: List.filled(@coefficients.size + size, 0),
  }

  for power, factor in @coefficients {
    @field.add_scaled(edit product.coefficients[power..power + size], other.coefficients, factor)
  }

  product.trim()
  product
}

// Returns the quotient and the remainder.
fn Polynomial.divided_by(take self, divisor: Polynomial) -> (Polynomial, Polynomial) {
  require not divisor.is_zero()

  field = @field
  degree = divisor.degree()
  unit = field.invert(divisor.coefficients[degree])
  var quotient = List.filled(max(@coefficients.size - degree, 0), u8(0))
  for power in reverse 0..quotient.size {
    quotient[power] = field.reduce(@coefficients[power + degree] * unit)
    edit window = @coefficients[power..power + degree + 1]
    field.add_scaled(edit window, divisor.coefficients, field.negate(quotient[power]))
  }

  @trim()
  (Polynomial { field, coefficients: quotient }, self)
}

fn Polynomial.modulo(take self, divisor: Polynomial) -> Polynomial { @divided_by(divisor).1 }

// Scales the polynomial so that its last coefficient is 1.
fn Polynomial.monic(self) -> Polynomial {
  require not @is_zero()

  zero = Polynomial { field: @field, coefficients: [] }
  zero.plus_scaled(self, @field.invert(@coefficients[@degree()]))
}

fn gcd(take a: Polynomial, take b: Polynomial) -> Polynomial {
  while not b.is_zero() {
    a = a.modulo(b)
    swap(edit a, edit b)
  }

  a.monic()
}

// Raises the polynomial to the power of the field's prime, modulo another.
fn Polynomial.frobenius(self, modulus: Polynomial) -> Polynomial {
  order = @field.order
  var power = copy self
  for bit in reverse 0..order.bit_width() - 1 {
    power = power.times(power).modulo(modulus)
    if (order >> bit) & 1 == 1 { power = @times(power).modulo(modulus) }
  }

  power
}

// Returns the least degree of an irreducible factor, and the product of the distinct factors of
// that degree. It uses that x^(p^d) - x is the product of those whose degrees divide d.
fn Polynomial.lowest_factors(self) -> (Int, Polynomial) {
  require @degree() >= 1

  x = Polynomial.monomial(@field, 1)
  var power = copy x
  for degree in 1..=@degree() / 2 {
    power = power.frobenius(self)
    common = gcd(self, power.plus_scaled(x, -1))
    if common.degree() > 0 { return (degree, common) }
  }

  (@degree(), @monic())
}

pub fn Polynomial.is_irreducible(self) -> Bool {
  @degree() >= 1 and @lowest_factors().0 == @degree()
}

// Returns a monic irreducible factor of the least degree.
pub fn Polynomial.lowest_factor(self) -> Polynomial {
  require @degree() >= 1

  (degree, factors) = @lowest_factors()
  var product = factors, power = 1
  while product.degree() > degree {
    // A trace is a constant modulo each factor, and for any two factors, some power of x has a
    // trace that tells them apart.
    product = product.smallest_part(product.trace_of_power(power, degree))
    power += 1
  }

  product
}

// Returns a + a^p + a^(p^2) + ... to `terms` terms, modulo this polynomial, where a is x^power.
fn Polynomial.trace_of_power(self, power: Size, terms: Int) -> Polynomial {
  var term = Polynomial.monomial(@field, power).modulo(self)
  var total = copy term
  for _ in 1..terms {
    term = term.frobenius(self)
    total = total.plus_scaled(term, 1)
  }

  total
}

// Groups the factors by the constant that the label is modulo each, and multiplies the smallest
// group.
fn Polynomial.smallest_part(self, label: Polynomial) -> Polynomial {
  one = Polynomial.monomial(@field, 0)
  parts = List.filled_by(@field.order, constant => gcd(self, label.plus_scaled(one, -constant)))
  parts.filter(part => part.degree() > 0).min_by(part => part.degree())
    else panic("the label is a constant modulo each factor")
}

// Returns the monic polynomial of least degree whose coefficients, slid along the sequence, always
// give zero. The sequence has to be more than twice as long as that degree.
pub fn shortest_recurrence(field: Field, sequence: [u8]) -> Polynomial {
  // This is Euclid's algorithm, stopped halfway, which does the same job as Berlekamp-Massey.
  var previous = Polynomial.monomial(field, sequence.size)
  var remainder = Polynomial.new(field, sequence.reversed())
  var previous_multiplier = Polynomial.new(field, []), multiplier = Polynomial.monomial(field, 0)
  while 2 * remainder.degree() >= sequence.size {
    (quotient, next) = previous.divided_by(remainder)
    (previous, remainder) = (remainder, next)
    previous_multiplier = previous_multiplier.plus_scaled(quotient.times(multiplier), -1)
    swap(edit previous_multiplier, edit multiplier)
  }

  multiplier.monic()
}

// Evaluates the polynomial at a square matrix, in about 2 * sqrt(degree) products. It's Horner's
// rule, applied to groups of coefficients (Paterson and Stockmeyer).
pub fn Polynomial.at(self, matrix: Matrix) -> Matrix {
  require matrix.field == @field, matrix.rows == matrix.columns

  // powers[i] is the matrix to the power i + 1.
  group = max(@degree(), 1).isqrt()
  var powers: List<Matrix> = [matrix]
  while powers.size < group { powers.push(powers[powers.size - 1].times(matrix)) }

  var value = Matrix.zero(@field, matrix.rows, matrix.rows)
  for start in reverse 0..@degree().ceil_div(group) {
    if not value.is_zero() { value = value.times(powers[group - 1]) }
    for at, coefficient in @coefficients[1..].chunk_up_to(start, group) {
      value.add_scaled(powers[at], coefficient)
    }
  }

  if @coefficients.first() is some(constant) { value.add_to_diagonal(constant) }
  value
}
