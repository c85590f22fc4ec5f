import random
import ./plain

test "rows that come in batches of any size span what they do together" (field: Field, seed: u64) {
  var rng = random.new(seed), tower = Tower(field, 140), expected = plain.Rows()
  prime = Int(field.order)
  for count in [80, 1 + rng.below(36), 1, 0, rng.below(8), rng.below(40)] {
    // Rows that start late bring pivots out of order, and the last row is nothing new.
    var rows = plain.random_rows(edit rng, prime, count, 140)
    for edit row in rows { row[..rng.below(100)].fill(0) }
    rows.extend(expected.first_items(1))

    gained = tower.add(Matrix.filled_by(field, rows.size, 140, (row, column) => rows[row][column]))
    larger = plain.echelon_form(prime, expected + rows)
    expect expected.size + gained.rows == larger.size and tower.dimension() == larger.size
    expect plain.echelon_form(prime, expected + gained.to_rows()) == larger
    expected = larger
  }

  expect tower.subspace().basis().to_rows() == expected
}
