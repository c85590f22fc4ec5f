import random
import ./plain
import ./samples

type Side = Int where 1 <= it <= 20
type Count = Int where 1 <= it <= 3

test "matrices that don't fit together are refused" {
  one = Matrix.identity(:gf3, 2)
  expect Representation.new([]) fails :no_matrices
  expect Representation.new([one, Matrix.zero(:gf3, 2, 3)]) fails :not_square(1)
  expect Representation.new([one, one, Matrix.zero(:gf3, 3, 3)]) fails :different_size(2)
  expect Representation.new([one, Matrix.zero(:gf5, 2, 2)]) fails :different_field(1)
  expect "{Mismatch.not_square(1)}" == "matrix 1 isn't square"
}

test "spinning, and the two actions that it gives, match the plain version" (
  field: Field,
  lower: Side,
  upper: Side,
  count: Count,
  seed: u64,
) {
  var rng = random.new(seed)
  prime = Int(field.order)
  whole = samples.layered(edit rng, field, [lower, upper], count)
  generators = samples.rows_of(whole)

  // A null vector has a fair chance of lying in the hidden subspace.
  seeds = whole.generators[0].null_space()
  span = whole.spin(seeds).subspace()
  basis = span.basis().to_rows()
  expect basis == plain.spin(prime, generators, seeds.to_rows())
  if basis.is_empty() or span.is_everything() { return }

  projection = span.project(Matrix.identity(field, whole.dimension)).to_rows()
  expect plain.rank(prime, projection) == whole.dimension - basis.size
  expect plain.rank(prime, plain.product(prime, basis, projection)) == 0
  inside = samples.rows_of(whole.restricted_to(span))
  outside = samples.rows_of(whole.quotient_by(span))
  for index, generator in generators {
    expect plain.product(prime, basis, generator) == plain.product(prime, inside[index], basis)
    expect plain.product(prime, generator, projection)
      == plain.product(prime, projection, outside[index])
  }
}

// The shifts of e(0) - e(gap) span the vectors that add up to zero in each class modulo the gap.
test "a spin that's long enough to leap gains no more and no less than it should" {
  field = each(Field.gf2, :gf13)
  gap = each(1, 200)
  seed = Matrix.filled_by(field, 1, 600, (_, point) => Int(point == 0) - Int(point == gap))
  expected = Matrix.filled_by(field, 600 - gap, 600, (row, point) => {
    Int(point == row) - Int(point == 600 - gap + row % gap)
  })

  expect samples.cyclic_group(field, 600).spin(seed).subspace().basis() == expected
}

// One matrix gains a vector in each round, and several gain hundreds.
test "a large spin stops at a hidden subspace, however many vectors a round gains" {
  (field, count) = (each(Field.gf2, :gf3, :gf13), each(1, 2, 5))
  (size, lower) = (400, each(300, 399))
  var rng = random.new(count)
  generators = List.filled_by(count, _ => Matrix.filled_by(field, size, size, (row, column) => {
    if column <= row { rng.below(field.order) } else { Int(column == row + 1 and column != lower) }
  }))

  // Each unit vector leads on to the next, up to the edge of the subspace.
  (basis, inverse) = samples.random_basis(edit rng, field, size)
  whole = Representation.new(generators.map(generator => inverse.times(generator).times(basis)))
  expect whole.spin(basis.row_range(0, 1)).subspace().basis()
    == basis.row_range(0, lower).echelon_form()
  expect whole.spin(basis.row_range(0, lower + 1)).is_everything()
}
