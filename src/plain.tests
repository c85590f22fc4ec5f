// Schoolbook linear algebra on lists of integers, for the tests to compare the package with. It
// calls none of the package's code.
import random { Rng }

pub type Rows = List<List<Int>>

pub fn random_rows(edit rng: Rng, prime: Int, rows: Size, columns: Size) -> Rows {
  List.filled_by(rows, _ => List.filled_by(columns, _ => rng.below(prime)))
}

// Returns `a + factor * b`.
pub fn row_sum(prime: Int, a: [Int], factor: Int, b: [Int]) -> List<Int> {
  List.filled_by(a.size, at => (a[at] + factor * b[at]).floor_mod(prime))
}

pub fn sum(prime: Int, a: Rows, factor: Int, b: Rows) -> Rows {
  List.filled_by(a.size, row => row_sum(prime, a[row], factor, b[row]))
}

pub fn identity(size: Size) -> Rows {
  List.filled_by(size, row => List.filled_by(size, column => Int(row == column)))
}

pub fn transposed(a: Rows) -> Rows {
  List.filled_by(a[0].size, column => a.map(row => row[column]))
}

pub fn product(prime: Int, a: Rows, b: Rows) -> Rows {
  a.map(row => List.filled_by(b[0].size, column => {
    var total = 0
    for inner, entry in row { total += entry * b[inner][column] }
    total % prime
  }))
}

fn reciprocal(prime: Int, entry: Int) -> Int {
  var unit = 1
  while unit * entry % prime != 1 { unit += 1 }
  unit
}

// Returns the reduced row echelon form, without its rows of zeros.
pub fn echelon_form(prime: Int, matrix: Rows) -> Rows {
  var rows = copy matrix, rank = 0
  for column in 0..(matrix.first()?.size else 0) {
    below = rows[rank..].find_where(row => row[column] != 0) else continue
    rows.swap(rank, rank + below)
    unit = reciprocal(prime, rows[rank][column])
    pivot_row = rows[rank].map(entry => entry * unit % prime)
    for edit row in rows { row = row_sum(prime, row, -row[column], pivot_row) }
    rows[rank] = pivot_row
    rank += 1
  }

  rows.truncate(rank)
  rows
}

pub fn rank(prime: Int, matrix: Rows) -> Int { echelon_form(prime, matrix).size }

// Polynomials are lists of coefficients, with the constant first.

// Returns the digits of a number, lowest first. Counting through them lists every vector.
pub fn digits(number: Int, base: Int, count: Size) -> List<Int> {
  List.filled_by(count, place => number / base.pow(place) % base)
}

pub fn divides(prime: Int, monic: [Int], polynomial: [Int]) -> Bool {
  remainder(prime, polynomial, monic).is_empty()
}

fn remainder(prime: Int, polynomial: [Int], divisor: [Int]) -> List<Int> {
  var rest = polynomial.map(entry => entry.floor_mod(prime))
  unit = reciprocal(prime, divisor[divisor.size - 1])
  for shift in reverse 0..rest.size - divisor.size + 1 {
    factor = rest[shift + divisor.size - 1] * unit
    for at, entry in divisor {
      rest[shift + at] = (rest[shift + at] - factor * entry).floor_mod(prime)
    }
  }

  trimmed(rest)
}

pub fn trimmed(take polynomial: List<Int>) -> List<Int> {
  while polynomial.last() == 0 { _ = polynomial.pop() }
  polynomial
}

// This is Ben-Or's test, and not the package's. Each factor of degree k divides x^(p^k) - x.
pub fn is_irreducible_polynomial(prime: Int, polynomial: [Int]) -> Bool {
  var power: List<Int> = [0, 1]
  for _ in 0..(polynomial.size - 1) / 2 {
    // Modulo p, g(x)^p is g(x^p).
    power =
      remainder(prime, power.flat_map(entry => [entry] + List.filled(prime - 1, 0)), polynomial)
    var difference = power + [0, 0]
    difference[1] -= 1
    var common = polynomial.list(), rest = remainder(prime, difference, polynomial)
    while not rest.is_empty() { (common, rest) = (rest, remainder(prime, common, rest)) }
    if common.size > 1 { return false }
  }

  polynomial.size > 1
}

// Returns the least degree of a factor, by trial division.
pub fn lowest_factor_degree(prime: Int, polynomial: [Int]) -> Int {
  for degree in 1..=(polynomial.size - 1) / 2 {
    for number in 0..prime.pow(degree) {
      if divides(prime, digits(number, prime, degree) + [1], polynomial) { return degree }
    }
  }

  polynomial.size - 1
}

pub fn evaluate(prime: Int, polynomial: [Int], matrix: Rows) -> Rows {
  var value = List.filled(matrix.size, List.filled(matrix.size, 0))
  for coefficient in reverse polynomial {
    value = sum(prime, product(prime, value, matrix), coefficient, identity(matrix.size))
  }

  value
}

// Returns the echelon form of the smallest preserved subspace that holds the seeds.
pub fn spin(prime: Int, generators: [Rows], seeds: Rows) -> Rows {
  var basis = echelon_form(prime, seeds)
  loop {
    images = generators.flat_map(generator => product(prime, basis, generator))
    larger = echelon_form(prime, basis + images)
    if larger.size == basis.size { return basis }
    basis = larger
  }
}

// Tries every vector but zero, so it's only for small spaces.
pub fn is_irreducible(prime: Int, generators: [Rows]) -> Bool {
  size = generators[0].size
  for number in 1..prime.pow(size) {
    vector = digits(number, prime, size)
    is_first_of_its_line = vector.first_where(entry => entry != 0) == 1
    if is_first_of_its_line and spin(prime, generators, [vector]).size < size { return false }
  }

  size > 0
}

// Returns whether `basis` is invertible, and `basis * a * inverse(basis)` is b for each a and b.
pub fn turns_into(prime: Int, basis: Rows, first: [Rows], second: [Rows]) -> Bool {
  size = basis.size
  if first[0].size != size or second[0].size != size { return false }
  if basis.any(row => row.size != size) { return false }
  for index, a in first {
    if product(prime, basis, a) != product(prime, second[index], basis) { return false }
  }

  rank(prime, basis) == size
}

// The first action has to be irreducible. Then the two are the same if their dimensions are, and
// T * a == b * T for some T that isn't zero. This solves for all of T's entries at once.
pub fn are_same(prime: Int, first: [Rows], second: [Rows]) -> Bool {
  size = first[0].size
  if second[0].size != size { return false }
  errors = identity(size * size).map(entries => {
    unit = List.filled_by(size, row => entries[row * size..][..size].list())
    List
      .filled_by(first.size, index => {
        (left, right) = (product(prime, unit, first[index]), product(prime, second[index], unit))
        sum(prime, left, -1, right).flatten()
      })
      .flatten()
  })

  rank(prime, errors) < size * size
}
