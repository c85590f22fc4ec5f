import random
import ./combination { random_step }
import ./evidence
import ./field { Field }
import ./plain
import ./samples

// A is the only generator.
const just_the_generator = Step { left: [0, 0], right: [0, 0], added: [1, 0] }

fn row(field: Field, entries: List<Int>) -> Matrix {
  Matrix.filled_by(field, 1, entries.size, (_, column) => entries[column])
}

fn by_generator(
  field: Field,
  polynomial: List<u8>,
  vector: List<Int>,
  covector: List<Int>,
) -> Certificate {
  Certificate {
    steps: [just_the_generator],
    polynomial,
    vector: row(field, vector),
    covector: row(field, covector),
  }
}

fn quarter_turn(field: Field) -> Representation { samples.of_rows(field, [[[0, 1], [-1, 0]]]) }

test "a quarter turn is irreducible only where -1 has no square root" {
  expect by_generator(:gf7, [1, 0, 1], [1, 0], [0, 1]).check(quarter_turn(:gf7)) succeeds
  expect by_generator(:gf5, [1, 0, 1], [1, 0], [0, 1])
    .check(quarter_turn(:gf5)) fails :reducible_polynomial
}

test "any line is irreducible" {
  line = samples.of_rows(each(Field.all), [[[1]], [[-1]]])
  expect for_a_line(line).check(line) succeeds
}

test "each of the other conditions stops a false proof that would pass the rest" {
  shear = samples.of_rows(:gf3, [[[1, 0], [1, 1]]])
  expect by_generator(:gf3, [2, 1], [0, 1], [0, 1]).check(shear) fails :not_sent_to_zero
  expect Certificate { ..by_generator(:gf3, [0, 1], [0, 1], [1, 0]), steps: [] }.check(
    shear
  ) fails :wrong_nullity

  // The first matrix is A. The two together preserve the line of [1, 0].
  flag = samples.of_rows(:gf3, [[[0, 0], [0, 1]], [[0, 0], [1, 0]]])
  steps = [Step { left: [0, 0, 0], right: [0, 0, 0], added: [1, 0, 0] }]
  (first, second) = (row(:gf3, [1, 0]), row(:gf3, [0, 1]))
  expect Certificate { steps, polynomial: [0, 1], vector: first, covector: first }.check(
    flag
  ) fails :spins_to_less
  expect Certificate { steps, polynomial: [2, 1], vector: second, covector: second }.check(
    flag
  ) fails :spins_to_less
  expect Certificate { steps, polynomial: [0, 1], vector: second, covector: first }.check(
    flag
  ) fails :not_sent_to_zero
  expect Certificate { steps, polynomial: [2, 1], vector: second, covector: first }.check(
    flag
  ) fails :not_sent_to_zero
}

test "a malformed certificate is refused" {
  turn = quarter_turn(:gf7)
  good = by_generator(:gf7, [1, 0, 1], [1, 0], [0, 1])
  bad = each(
    Certificate { ..good, polynomial: [8, 0, 1] },
    Certificate { ..good, vector: row(:gf5, [1, 0]) },
    Certificate { ..good, vector: Matrix.identity(:gf7, 2) },
    Certificate { ..good, covector: row(:gf7, [1, 0, 0]) },
    Certificate { ..good, steps: [Step { ..just_the_generator, left: [0] }] },
    Certificate { ..good, steps: [Step { ..just_the_generator, right: [0, 7] }] },
    Certificate { ..good, steps: [Step { ..just_the_generator, added: [1, 0, 0] }] },
  )

  expect bad.check(turn) fails :malformed
  expect Certificate { ..good, polynomial: [] }.check(turn) fails :reducible_polynomial
  expect Certificate { ..good, polynomial: [1, 0, 0, 1] }.check(turn) fails :wrong_nullity
}

fn is_accepted(certificate: Certificate, action: Representation) -> Bool {
  certificate.check(action) catch _ { return false }
  true
}

// Every polynomial is tried, with vectors from its null spaces, so that most of these certificates
// get as far as the last conditions.
test "no certificate is accepted for a small representation that can be split" {
  (field, size) = each((Field.gf2, 2), (:gf2, 3), (:gf2, 4), (:gf3, 2), (:gf3, 3), (:gf5, 2))
  prime = Int(field.order)
  var rng = random.new(size), accepted = 0, reducible = 0
  for _ in 0..60 {
    generators = List.filled_by(2, _ => plain.random_rows(edit rng, prime, size, size))
    action = samples.of_rows(field, generators)
    is_irreducible = plain.is_irreducible(prime, generators)
    reducible += Int(not is_irreducible)

    weights = List.filled_by(3, _ => List.filled_by(3, _ => u8(rng.below(prime))))
    steps: List<Step> = [Step { left: weights[0], right: weights[1], added: weights[2] }]
    for number in 0..prime.pow(size + 1) {
      polynomial = plain.digits(number, prime, size + 1).map(digit => u8(digit))
      singular = Polynomial.new(field, polynomial).at(element_of(action, steps))
      (vectors, covectors) = (singular.null_space(), singular.transposed().null_space())
      if vectors.rows == 0 { continue }
      (vector, covector) = (vectors.row_range(0, 1), covectors.row_range(0, 1))
      if is_accepted(Certificate { steps, polynomial, vector, covector }, action) {
        expect is_irreducible
        accepted += 1
      }
    }
  }

  expect accepted > 0 and reducible > 0
}

// Returns a certificate for each factor of a random combination's polynomial. Their vectors are
// sent to zero, so only the later conditions can refuse them.
fn candidates(action: Representation, edit rng: random.Rng) -> List<Certificate> {
  steps = List.filled_by(1 + rng.below(3), _ => random_step(action, edit rng))
  element = element_of(action, steps)
  start = row(action.field, List.filled_by(action.dimension, _ => rng.below(action.field.order)))
  orbit = Subspace.of(element.orbit(start, action.dimension + 1).transposed())
  relation = List.filled_by(orbit.dimension(), power => orbit.images.get(power, 0)) + [1]
  Polynomial.new(action.field, relation).factors().map(factor => {
    singular = factor.at(element)
    vector = singular.null_space().row_range(0, 1)
    covector = singular.transposed().null_space().row_range(0, 1)
    Certificate { steps, polynomial: factor.coefficients, vector, covector }
  })
}

fn with_one_change(take certificate: Certificate, edit rng: random.Rng) -> Certificate {
  (entry, column) =
    (rng.below(certificate.vector.field.order), rng.below(certificate.vector.columns))
  match rng.below(4) {
    0 => certificate.vector.set(0, column, entry)
    1 => certificate.covector.set(0, column, entry)
    2 => certificate.polynomial.push(u8(entry))
    else => certificate.steps[0].left[0] = u8(entry)
  }

  certificate
}

test "a certificate is accepted just when a second checker accepts it" {
  field = each(Field.all)
  sizes: List<Int> = each([2], [9], [20], [1, 19], [19, 1], [8, 8])
  var rng = random.new(sizes[0]), accepted = 0
  for count in [2, 2, 2, 2, 5] {
    action = samples.layered(edit rng, field, sizes, count)
    for candidate in candidates(action, edit rng) {
      for certificate in [with_one_change(candidate, edit rng), candidate] {
        is_proof =
          evidence.plain_certificate(certificate).proves(field.order, samples.rows_of(action))
        expect is_accepted(certificate, action) == is_proof
        accepted += Int(is_proof)
      }
    }
  }

  expect (accepted > 0) == (sizes.size == 1)
}

// With a layer of one line, a spin that gained a single vector too many would be a false proof.
test "no certificate is accepted for a large representation with a hidden subspace" {
  field = each(Field.gf2, :gf3, :gf5, :gf13)
  size = if field.order < 5 { 530 } else { 140 }
  lower = each(1, size / 2, size - 1)
  var rng = random.new(lower)
  action = samples.layered(edit rng, field, [lower, size - lower], 2)
  certificates = candidates(action, edit rng)
  expect certificates.all(certificate => not is_accepted(certificate, action))
  expect certificates[certificates.size - 1].check(action) fails :spins_to_less
}
