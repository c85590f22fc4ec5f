// Representations for the tests to work on.
import random { Rng }
import ./field { Field }
import ./matrix { Matrix }
import ./plain { Rows }
import ./representation { Representation }

pub fn of_rows(field: Field, generators: [Rows]) -> Representation {
  Representation.new(generators.map(rows => Matrix.from_rows(field, rows))) catch e { panic("{e}") }
}

pub fn rows_of(representation: Representation) -> List<Rows> {
  representation.generators.map(generator => generator.to_rows())
}

// Returns the same representation in a random basis, where its subspaces can't be read off.
pub fn disguised(edit rng: Rng, original: Representation) -> Representation {
  (field, size) = (original.field, original.dimension)
  loop {
    basis = Matrix.filled_by(field, size, size, (_, _) => rng.below(field.order))
    inverse = basis.inverse() else continue
    generators = original.generators.map(generator => basis.times(generator).times(inverse))
    return Representation.new(generators) catch e { panic("{e}") }
  }
}

// Returns random block lower triangular matrices, with blocks of these sizes, in disguise.
pub fn layered(edit rng: Rng, field: Field, sizes: [Int], count: Size) -> Representation {
  block_of = List.filled_by(sizes.size, block => List.filled(sizes[block], block)).flatten()
  generators = List.filled_by(count, _ => block_of.map(row_block => {
    block_of.map(block => if block <= row_block { rng.below(field.order) } else { 0 })
  }))

  disguised(edit rng, of_rows(field, generators))
}
