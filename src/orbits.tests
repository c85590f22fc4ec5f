import random
import ./plain

type Degree = Int where 1 <= it <= 45

test "a companion matrix's polynomial is found from an orbit, short or long" (
  field: Field,
  degree: Degree,
  seed: u64,
) {
  var rng = random.new(seed)
  rule = List.filled_by(degree, _ => u8(rng.below(field.order)))
  companion = Matrix.filled_by(field, degree + 2, degree + 2, (row, column) => {
    if row >= degree or column >= degree { return Int(row == column) }
    if row + 1 < degree { Int(column == row + 1) } else { -Int(rule[column]) }
  })

  vector = Matrix.identity(field, degree + 2).row_range(0, 1)
  expect long_orbit(companion, vector).relation.coefficients == rule + [1]
  expect short_orbit(companion, vector) == long_orbit(companion, vector)
}

test "the first group of leads is sent to zero, and each group ends a preserved subspace" (
  field: Field,
  size: Degree,
  seed: u64,
) {
  var rng = random.new(seed)
  prime = Int(field.order)
  element = plain.random_rows(edit rng, prime, size, size)
  NullVectors { factor, leads, .. } = from_orbit(Matrix.from_rows(field, element), edit rng)
  rows = leads.rows.to_rows()
  singular = factor.at(Matrix.from_rows(field, element)).to_rows()
  expect factor.is_irreducible() and leads.ends[0] == factor.degree()
  expect plain.rank(prime, plain.product(prime, rows[..leads.ends[0]], singular)) == 0
  for end in leads.ends {
    expect plain.rank(prime, rows[..end] + plain.product(prime, rows[..end], element)) == end
  }
}
