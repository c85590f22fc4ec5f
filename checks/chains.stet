// Splits a long chain of small pieces, which mustn't take much longer than its transposes do. It's
// too slow without the optimizer, so test/chains.sh runs it.
//
// The argument names the field.
import meataxe { Field, Matrix, Options, Representation }
import random { Rng }
import ./twins { expect_like_times }

const blocks = 90

// Returns the companion matrix of a random irreducible polynomial, which is invertible.
fn irreducible(field: Field, size: Size, edit rng: Rng) -> Matrix {
  loop {
    block = Matrix.filled_by(field, size, size, (row, column) => {
      if row + 1 < size { Int(column == row + 1) } else { rng.below(field.order) }
    })

    if block.rank() < size { continue }
    found = meataxe.split(Representation.new([block]))
    if found.is_complete() and found.pieces.size == 1 { return block }
  }
}

// The first matrix has blocks of growing size, and the second ties each to the next.
fn chain(field: Field) -> List<Matrix> {
  dimension = blocks * (blocks + 1) / 2
  var diagonal = Matrix.zero(field, dimension, dimension), ties = Matrix.identity(field, dimension)
  var rng = random.new(1), start = 0
  for size in 1..=blocks {
    for row, entries in irreducible(field, size, edit rng).to_rows() {
      for column, entry in entries { diagonal.set(start + row, start + column, entry) }
    }

    if size < blocks { ties.set(start, start + size, 1) }
    start += size
  }

  [diagonal, ties]
}

data Case { whole: Representation, dimensions: List<Size> }

fn Case.is_split_rightly(self, seed: Int) -> Bool {
  found = meataxe.split(@whole, Options { seed })
  found.check(@whole) catch _ { return false }
  found.is_complete() and found.dimensions() == @dimensions
}

fn main() {
  [name] = Env.args() else panic("it takes one argument")
  field = Field.from_name("{name}") else panic("that isn't a field")
  matrices = chain(field)
  transposes = matrices.map(matrix => matrix.transposed())
  growing: List<Size> = List.filled_by(blocks, index => index + 1)
  given = Case { whole: Representation.new(matrices), dimensions: growing.reversed() }
  twin = Case { whole: Representation.new(transposes), dimensions: growing }
  for seed in 0..3 {
    what = "the chain over {field}, with seed {seed}"
    expect_like_times(what, given, twin, case => case.is_split_rightly(seed))
  }
}
