import random
import ./field { Field }
import ./plain
import ./samples

// A is the only generator.
const just_the_generator = Step { left: [0, 0], right: [0, 0], added: [1, 0] }

fn row(field: Field, entries: List<Int>) -> Matrix {
  Matrix.filled_by(field, 1, entries.size, (_, column) => entries[column])
}

fn by_generator(
  field: Field,
  polynomial: List<u8>,
  vector: List<Int>,
  covector: List<Int>,
) -> Certificate {
  Certificate {
    steps: [just_the_generator],
    polynomial,
    vector: row(field, vector),
    covector: row(field, covector),
  }
}

fn quarter_turn(field: Field) -> Representation { samples.of_rows(field, [[[0, 1], [-1, 0]]]) }

test "a quarter turn is irreducible only where -1 has no square root" {
  expect by_generator(:gf7, [1, 0, 1], [1, 0], [0, 1]).check(quarter_turn(:gf7)) succeeds
  expect by_generator(:gf5, [1, 0, 1], [1, 0], [0, 1])
    .check(quarter_turn(:gf5)) fails :reducible_polynomial
}

test "any line is irreducible" {
  line = samples.of_rows(each(Field.all), [[[1]], [[-1]]])
  expect for_a_line(line).check(line) succeeds
}

test "each of the other conditions stops a false proof that would pass the rest" {
  shear = samples.of_rows(:gf3, [[[1, 0], [1, 1]]])
  expect by_generator(:gf3, [2, 1], [0, 1], [0, 1]).check(shear) fails :not_sent_to_zero
  expect Certificate { ..by_generator(:gf3, [0, 1], [0, 1], [1, 0]), steps: [] }.check(
    shear
  ) fails :wrong_nullity

  // The first matrix is A. The two together preserve the line of [1, 0].
  flag = samples.of_rows(:gf3, [[[0, 0], [0, 1]], [[0, 0], [1, 0]]])
  steps = [Step { left: [0, 0, 0], right: [0, 0, 0], added: [1, 0, 0] }]
  (first, second) = (row(:gf3, [1, 0]), row(:gf3, [0, 1]))
  expect Certificate { steps, polynomial: [0, 1], vector: first, covector: first }.check(
    flag
  ) fails :spins_to_less
  expect Certificate { steps, polynomial: [2, 1], vector: second, covector: second }.check(
    flag
  ) fails :spins_to_less
  expect Certificate { steps, polynomial: [0, 1], vector: second, covector: first }.check(
    flag
  ) fails :not_sent_to_zero
  expect Certificate { steps, polynomial: [2, 1], vector: second, covector: first }.check(
    flag
  ) fails :not_sent_to_zero
}

test "a malformed certificate is refused" {
  turn = quarter_turn(:gf7)
  good = by_generator(:gf7, [1, 0, 1], [1, 0], [0, 1])
  bad = each(
    Certificate { ..good, polynomial: [8, 0, 1] },
    Certificate { ..good, vector: row(:gf5, [1, 0]) },
    Certificate { ..good, vector: Matrix.identity(:gf7, 2) },
    Certificate { ..good, covector: row(:gf7, [1, 0, 0]) },
    Certificate { ..good, steps: [Step { ..just_the_generator, left: [0] }] },
    Certificate { ..good, steps: [Step { ..just_the_generator, right: [0, 7] }] },
    Certificate { ..good, steps: [Step { ..just_the_generator, added: [1, 0, 0] }] },
  )

  expect bad.check(turn) fails :malformed
  expect Certificate { ..good, polynomial: [] }.check(turn) fails :reducible_polynomial
  expect Certificate { ..good, polynomial: [1, 0, 0, 1] }.check(turn) fails :wrong_nullity
}

fn is_accepted(certificate: Certificate, action: Representation) -> Bool {
  certificate.check(action) catch _ { return false }
  true
}

// Every polynomial is tried, with vectors from its null spaces, so that most of these certificates
// get as far as the last conditions.
test "no certificate is accepted for a small representation that can be split" {
  (field, size) = each((Field.gf2, 2), (:gf2, 3), (:gf2, 4), (:gf3, 2), (:gf3, 3), (:gf5, 2))
  prime = Int(field.order)
  var rng = random.new(size), accepted = 0, reducible = 0
  for _ in 0..60 {
    generators = List.filled_by(2, _ => plain.random_rows(edit rng, prime, size, size))
    action = samples.of_rows(field, generators)
    is_irreducible = plain.is_irreducible(prime, generators)
    reducible += Int(not is_irreducible)

    weights = List.filled_by(3, _ => List.filled_by(3, _ => u8(rng.below(prime))))
    steps: List<Step> = [Step { left: weights[0], right: weights[1], added: weights[2] }]
    for number in 0..prime.pow(size + 1) {
      polynomial = plain.digits(number, prime, size + 1).map(digit => u8(digit))
      singular = Polynomial.new(field, polynomial).at(combination(action, steps))
      (vectors, covectors) = (singular.null_space(), singular.transposed().null_space())
      if vectors.rows == 0 { continue }
      (vector, covector) = (vectors.row_range(0, 1), covectors.row_range(0, 1))
      if is_accepted(Certificate { steps, polynomial, vector, covector }, action) {
        expect is_irreducible
        accepted += 1
      }
    }
  }

  expect accepted > 0 and reducible > 0
}
