// Times products, reductions and splits, in the dimension that's given as the argument.
import meataxe { Field, Matrix, Representation }
import random { Rng }

// Each is hard in its own way: one large proof, many pieces, long chains, or slow spinning.
type Family = two_halves | symmetric_group | cyclic_group | scalars | triangular | one_chain

fn generators_of(family: Family, field: Field, size: Size, edit rng: Rng) -> List<Matrix> {
  order = Int(field.order)
  shift = Matrix.filled_by(field, size, size, (row, column) => Int(column == (row + 1) % size))
  match family {
    :two_halves => List.filled_by(2, _ => Matrix.filled_by(field, size, size, (row, column) => {
      if row < size / 2 and column >= size / 2 { 0 } else { rng.below(order) }
    }))
    :symmetric_group => [
      shift,
      Matrix.filled_by(field, size, size, (row, column) => {
        Int(column == if row < 2 { 1 - row } else { row })
      }),
    ]
    :cyclic_group => [shift]
    :scalars => [Matrix.identity(field, size)]
    :triangular => List.filled_by(2, _ => Matrix.filled_by(field, size, size, (row, column) => {
      if column < row { rng.below(order) } else { Int(column == row) }
    }))
    :one_chain => [
      Matrix.filled_by(field, size, size, (row, column) => Int(0 <= row - column <= 1)),
    ]
  }
}

// Returns a random invertible matrix, and its inverse.
fn random_basis(field: Field, size: Size, edit rng: Rng) -> (Matrix, Matrix) {
  loop {
    basis = Matrix.filled_by(field, size, size, (_, _) => rng.below(field.order))
    if basis.inverse() is some(inverse) { return (basis, inverse) }
  }
}

fn main() -> u8 {
  size = Env.args().first()?.to_int() else 0
  if size < 2 {
    Log.line("usage: bench DIMENSION [FAMILY ...], with a dimension of at least 2")
    return 2
  }

  chosen = Env.args()[1..].map(name => "{name}")
  var rng = random.new(1)
  for field in [Field.gf2, :gf3, :gf13] {
    (basis, inverse) = random_basis(field, size, edit rng)
    var start = Clock.monotonic()
    is_identity = basis.times(inverse) == Matrix.identity(field, size)
    Console.print("{field} product: {Clock.monotonic() - start} (the identity: {is_identity})")
    start = Clock.monotonic()
    rank = basis.rank()
    Console.print("{field} rank: {Clock.monotonic() - start} ({rank})")

    for family in Family.all {
      if not chosen.is_empty() and not chosen.has(family.name) { continue }
      generators = generators_of(family, field, size, edit rng)
      whole = Representation.new(generators.map(g => basis.times(g).times(inverse)))
      start = Clock.monotonic()
      found = meataxe.split(whole)
      pieces = "{found.pieces.size} pieces, complete: {found.is_complete()}"
      Console.print("{field} {family}: {Clock.monotonic() - start} ({pieces})")
    }
  }

  0
}
