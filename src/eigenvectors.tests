import random
import ./field { Field }
import ./representation { Representation }
import ./samples

test "every eigenvector is found at once, with the rarest eigenvalue's first" {
  field = each(Field.gf5, :gf7, :gf11, :gf13)
  var rng = random.new(1)

  // A cycle of length 151 has the eigenvalue 1 once, and no other in these fields.
  element = samples.disguised(edit rng, Representation.new([
    Matrix.filled_by(field, 156, 156, (row, column) => {
      if row < 151 {
        Int(column == (row + 1) % 151)
      } else {
        Int(column == row) * [0, 0, 0, 3, 3][row - 151]
      }
    }),
  ])).generators[0]

  found = all_at_once(element, edit rng) else panic("there are eigenvectors")
  vectors = found.leads.rows
  values =
    Matrix.filled_by(field, 6, 6, (row, column) => Int(row == column) * [1, 3, 3, 0, 0, 0][row])
  expect found.factor == linear_factor(element, 1) and vectors.rank() == 6
  expect vectors.times(element) == values.times(vectors)

  // This one stops at the first eigenvalue that has a single vector.
  fewer = one_at_a_time(element) else panic("there are eigenvectors")
  expect fewer.factor == found.factor
  expect fewer.leads.rows.row_range(0, 1).echelon_form() == vectors.row_range(0, 1)
  expect fewer.leads.rows.row_range(1, fewer.leads.rows.rows) == element.null_space()
}

test "a matrix with no eigenvalue in the field gives nothing" {
  var rng = random.new(1)
  size = each(2, 160)
  quarter_turns = Matrix.filled_by(:gf7, size, size, (row, column) => if row == column ^ 1 {
    row - column
  } else {
    0
  })

  expect find(quarter_turns, edit rng) is none
}
