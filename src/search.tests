import random
import ./field { Field }
import ./leads { no_leads }
import ./samples

test "a long run of lines is cut into large parts, and not a line at a time" {
  field = each(Field.all)
  below_diagonal = each(0, 1)
  var rng = random.new(1)
  generator = Matrix.filled_by(field, 64, 64, (row, column) => {
    if row == column + 1 { below_diagonal } else { Int(row == column) }
  })

  action = samples.disguised(edit rng, Representation.new([generator]))
  expect search(action, no_leads(action), 100, edit rng) is some(:subspace(found))
    and 16 <= found.span.dimension() <= 32
}
