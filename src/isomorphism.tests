import ./field { Field }
import ./orbits
import ./plain
import ./samples
import ./splitting { Options, propose }

type Small = Int where 1 <= it <= 3

fn expect_plain_answer(action: Representation, certificate: Certificate, other: Representation) {
  (prime, first, second) = (action.field.order, samples.rows_of(action), samples.rows_of(other))
  match find(action, certificate, other) {
    some(basis) => expect plain.turns_into(prime, basis.to_rows(), first, second)
    none => expect not plain.are_same(prime, first, second)
  }
}

// Returns a certificate whose null space is everything, so that it gives no hint of where T goes.
fn vaguest_certificate(action: Representation, edit rng: random.Rng) -> Certificate {
  vector = Matrix.identity(action.field, action.dimension).row_range(0, 1)
  loop {
    steps = List.filled_by(5, _ => random_step(action, edit rng))
    factor = orbits.from_orbit(element_of(action, steps), edit rng).factor
    if factor.degree() == action.dimension {
      return Certificate { steps, polynomial: factor.coefficients, vector, covector: vector }
    }
  }
}

test "a matrix is found just when solving for its entries finds one" (
  field: Field,
  degree: Small,
  size: Small,
  count: Small,
  seed: Int,
) {
  var rng = random.new(seed)
  whole = samples.over_extension(edit rng, field, degree, size, count)
  for piece in propose(whole, Options { seed }).pieces {
    action = piece.action
    :irreducible(own) = piece.verdict else panic("a small piece is decided")
    for certificate in [own, vaguest_certificate(action, edit rng)] {
      reducible = samples.layered(edit rng, field, [1, action.dimension - 1], count)
      for other in [action, action.transposed(), reducible] {
        expect_plain_answer(action, certificate, samples.disguised(edit rng, other))
      }
    }
  }
}

test "a certificate that only looks at one matrix is tried against every second matrix" {
  turn: plain.Rows = [[0, 1, 0], [0, 0, 1], [1, 1, 0]]
  vector = Matrix.from_rows(:gf2, [[1, 0, 0]])
  certificate = Certificate {
    steps: [combination.Step { left: [0, 0, 0], right: [0, 0, 0], added: [1, 0, 0] }],
    polynomial: [1, 1, 0, 1],
    vector,
    covector: vector,
  }

  second: plain.Rows = each(turn, [[1, 0, 0], [0, 0, 0], [0, 0, 0]])
  action = samples.of_rows(:gf2, [turn, second])
  expect certificate.check(action) succeeds
  for number in 0..512 {
    rows = plain.digits(number, 8, 3).map(row => plain.digits(row, 2, 3))
    expect_plain_answer(action, certificate, samples.of_rows(:gf2, [turn, rows]))
  }
}

test "one right vector is found among far too many to try" {
  var rng = random.new(1)
  action = samples.layered(edit rng, each(Field.all), [40], 3)
  other = samples.disguised(edit rng, action)
  basis = find(action, vaguest_certificate(action, edit rng), other) else panic("they're the same")
  expect plain.turns_into(
    action.field.order,
    basis.to_rows(),
    samples.rows_of(action),
    samples.rows_of(other),
  )
}
