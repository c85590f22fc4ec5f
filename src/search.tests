import random
import ./field { Field }
import ./samples
import ./plain

test "a long run of lines is cut into large parts, and not a line at a time" {
  field = each(Field.all)
  below_diagonal = each(0, 1)
  var rng = random.new(1)
  generator = Matrix.filled_by(field, 64, 64, (row, column) => {
    if row == column + 1 { below_diagonal } else { Int(row == column) }
  })

  action = samples.disguised(edit rng, Representation.new([generator]))
  expect search(action, Hints {}, 100, edit rng) is some(:subspace(found))
    and 16 <= found.span.dimension() <= 32
}

test "certifying outlasts its first attempts, on every pair of 2 by 2 matrices over GF(2)" {
  var restarts = 0
  for number in 0..256 {
    e = plain.digits(number, 2, 8)
    generators: List<plain.Rows> = [[[e[0], e[1]], [e[2], e[3]]], [[e[4], e[5]], [e[6], e[7]]]]
    action = samples.of_rows(:gf2, generators)
    expect (certify(action, first_attempts: 1) is not none) == plain.is_irreducible(2, generators)

    var rng = random.new(0)
    if search(action, Hints {}, 1, edit rng) is none { restarts += 1 }
  }

  expect restarts > 0
}
