// Times products, reductions and splits, in the dimension that's given as the argument.
import meataxe { Field, Matrix, Representation }
import random { Rng }
import /inputs/groups
import /inputs/matrices { in_random_basis, jordan_block, layered, matrices_of, random_basis }

// Each is hard in its own way: one large proof, many pieces, long chains, or slow spinning.
type Family = two_halves | symmetric_group | cyclic_group | scalars | triangular | one_chain

fn generators_of(family: Family, field: Field, size: Size, edit rng: Rng) -> List<Matrix> {
  match family {
    :two_halves => layered(field, [size / 2, size - size / 2], :above, 2, edit rng)
    :symmetric_group => matrices_of(field, groups.symmetric(size))
    :cyclic_group => matrices_of(field, groups.cyclic(size))
    :scalars => [Matrix.identity(field, size)]
    :triangular => List.filled_by(2, _ => Matrix.filled_by(field, size, size, (row, column) => {
      if column < row { rng.below(field.order) } else { Int(column == row) }
    }))
    :one_chain => [jordan_block(field, size)]
  }
}

fn main() -> u8 {
  size = Env.args().first()?.to_int() else 0
  if size < 2 {
    Log.line("usage: bench DIMENSION [FAMILY ...], with a dimension of at least 2")
    return 2
  }

  chosen = Env.args()[1..].map(name => "{name}")
  var rng = random.new(1)
  for field in [Field.gf2, :gf3, :gf13] {
    (basis, inverse) = random_basis(field, size, edit rng)
    var start = Clock.monotonic()
    is_identity = basis.times(inverse) == Matrix.identity(field, size)
    Console.print("{field} product: {Clock.monotonic() - start} (the identity: {is_identity})")
    start = Clock.monotonic()
    rank = basis.rank()
    Console.print("{field} rank: {Clock.monotonic() - start} ({rank})")

    for family in Family.all {
      if not chosen.is_empty() and not chosen.has(family.name) { continue }
      generators = generators_of(family, field, size, edit rng)
      whole = Representation.new(in_random_basis(generators, edit rng))
      start = Clock.monotonic()
      found = meataxe.split(whole)
      pieces = "{found.pieces.size} pieces, complete: {found.is_complete()}"
      Console.print("{field} {family}: {Clock.monotonic() - start} ({pieces})")
    }
  }

  0
}
