import random
import ./plain

type Degree = Int where 0 <= it <= 40

fn polynomial_of(field: Field, numbers: [Int]) -> Polynomial {
  Polynomial.new(field, numbers.map(number => u8(number)))
}

fn Polynomial.numbers(self) -> List<Int> { @coefficients.map(coefficient => Int(coefficient)) }

fn order_modulo(prime: Int, modulus: Int) -> Int {
  var order = 1, power = prime
  while power != 1 { (order, power) = (order + 1, power * prime % modulus) }
  order
}

fn Polynomial.times(self, other: Polynomial) -> Polynomial {
  size = other.coefficients.size
  var product = Polynomial {
    field: @field,
    coefficients: List.filled(@coefficients.size + size, 0),
  }

  for power, factor in @coefficients {
    @field.add_scaled(edit product.coefficients[power..power + size], other.coefficients, factor)
  }

  product.trim()
  product
}

test "factoring agrees with trial division on every small polynomial" {
  (field, most) = each((Field.gf2, 11), (:gf3, 6), (:gf5, 4), (:gf7, 4), (:gf11, 3), (:gf13, 3))
  prime = Int(field.order)
  for degree in 1..=most {
    for number in 0..prime.pow(degree) {
      numbers = plain.digits(number, prime, degree) + [1 + number % (prime - 1)]
      lowest = plain.lowest_factor_degree(prime, numbers)
      polynomial = polynomial_of(field, numbers)
      expect polynomial.is_irreducible() == (lowest == degree)
      expect plain.is_irreducible_polynomial(prime, numbers) == (lowest == degree)
      factors = polynomial.factors()
      var product = Polynomial.monomial(field, 0)
      for part in factors {
        expect part.is_irreducible()
        product = product.times(part)
      }

      expect product == polynomial.monic()
      factor = factors[0]
      expect factor.degree() == lowest and factor.coefficients.last() == 1
      expect plain.divides(prime, factor.numbers(), numbers)
    }
  }
}

test "a long polynomial is irreducible just when another method says so" (field: Field, seed: u64) {
  var rng = random.new(seed)
  whole = polynomial_of(field, List.filled_by(rng.below(140), _ => rng.below(field.order)) + [1])
  factors = whole.factors()

  // A square, or a product of two large factors, is the easiest to mistake.
  for first in factors.last_items(2) {
    expect first.is_irreducible() and plain.is_irreducible_polynomial(field.order, first.numbers())
    for second in factors { expect not first.times(second).is_irreducible() }
  }

  expect whole.is_irreducible() == plain.is_irreducible_polynomial(field.order, whole.numbers())
}

// These have more coefficients than a cell has entries.
test "a very long polynomial is irreducible just when theory says so" {
  (field, q) = (each(Field.all), each(521, 523, 541, 547))
  expect polynomial_of(field, List.filled(q, 1)).is_irreducible()
    == (order_modulo(field.order, q) == q - 1)
}

test "constants aren't irreducible" {
  expect not polynomial_of(:gf5, []).is_irreducible()
  expect not polynomial_of(:gf5, [3, 0, 0]).is_irreducible()
}

// Modulo p, 1 + x + ... + x^(q - 1) has factors whose degree is the order of p modulo the prime q.
test "a cyclotomic polynomial's factors have the degree that theory gives" {
  field = each(Field.all)
  q = each(31, 73, 101, 127)
  order = order_modulo(field.order, q)
  polynomial = polynomial_of(field, List.filled(q, 1))
  factor = polynomial.factors()[0]
  expect factor.degree() == order and factor.is_irreducible()
  expect plain.divides(field.order, factor.numbers(), polynomial.numbers())
  expect polynomial.is_irreducible() == (order == q - 1)
}

test "x^(211 p^2) - 1 has the factors of x^211 - 1, each p^2 times" {
  field = each(Field.gf2, :gf3, :gf5)
  (one, repeats) = (Polynomial.monomial(field, 0), Int(field.order).pow(2))
  once = Polynomial.monomial(field, 211).plus_scaled(one, -1).factors()
  expect once.sum(factor => factor.degree()) == 211 and once.all(factor => factor.is_irreducible())
  expect Polynomial.monomial(field, 211 * repeats).plus_scaled(one, -1).factors()
    == once.flat_map(factor => List.filled(repeats, factor))
}

test "the value at a matrix matches the plain version" (field: Field, size: Degree, seed: u64) {
  var rng = random.new(seed)
  numbers = List.filled_by(size, _ => rng.below(field.order))
  rows = plain.random_rows(edit rng, field.order, 5, 5)
  value = polynomial_of(field, numbers).at(Matrix.from_rows(field, rows))
  expect value.to_rows() == plain.evaluate(field.order, numbers, rows)
}

// The plain version would be too slow at this size, so both sides are applied to some vectors.
test "the value at a matrix of several slabs is Horner's" {
  field = each(Field.gf2, :gf3)
  (size, degree) = each((most_rows_in_slab + 1, 30), (2 * most_rows_in_slab + 2, 2))
  var rng = random.new(1)
  numbers = List.filled_by(degree, _ => rng.below(field.order)) + [1]
  matrix = Matrix.filled_by(field, size, size, (_, _) => rng.below(field.order))
  vectors = Matrix.filled_by(field, 20, size, (_, _) => rng.below(field.order))
  var expected = Matrix.zero(field, 20, size)
  for number in reverse numbers {
    expected = expected.times(matrix).plus(vectors.scaled(number))
  }

  expect vectors.times(polynomial_of(field, numbers).at(matrix)) == expected
}
