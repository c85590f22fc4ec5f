// Times a workshop's batch of representations, and arithmetic on dense matrices of the same sizes.
//
// The arguments choose parts and fields by name, as in `cyclic dihedral gf2`. The default is all.
import meataxe { Field, Matrix, Options, Representation }
import random { Rng }
import /inputs/groups { Permutation }
import /inputs/matrices { in_random_basis, layered, matrices_of, random_matrix }

type Part =
  | arithmetic
  | m24_triples
  | s7_2520
  | s7_5040
  | tensor_square
  | irreducible
  | two_halves
  | cyclic
  | dihedral

const time_for_each = 1s

// Returns the mean time of a call. Each call is given its number.
fn mean_time<E>(work: fn(Int) fails E) -> Text fails E {
  start = Clock.monotonic()
  var calls = 0
  while calls == 0 or Clock.monotonic() - start < time_for_each {
    work(calls)
    calls += 1
  }

  "{(1000.0 * (Clock.monotonic() - start).float_seconds() / F64(calls)).to_fixed(2)} ms"
}

// Returns the tensor square of the group's piece that has this dimension.
fn square_of_piece(field: Field, group: [Permutation], size: Size) -> List<Matrix> {
  found = meataxe.split(Representation.new(matrices_of(field, group)))
  piece = found.pieces.first_where(piece => piece.action.dimension == size)
    else panic("the group has such a piece")
  piece.action.generators.map(g => Matrix.filled_by(field, size * size, size * size, (i, j) => {
    Int(g.get(i / size, j / size)) * g.get(i % size, j % size)
  }))
}

// Returns none if the part has no representation over this field.
fn generators_of(part: Part, field: Field, edit rng: Rng) -> List<Matrix>? {
  match part {
    :m24_triples => matrices_of(field, groups.on_sets(groups.m24(), 3))
    :s7_2520 => matrices_of(field, groups.on_lists(groups.symmetric(7), 5))
    :s7_5040 => matrices_of(field, groups.on_lists(groups.symmetric(7), 7))
    :tensor_square if field is :gf2 => square_of_piece(field, groups.on_sets(groups.m24(), 2), 44)
    :tensor_square if field is :gf3 => square_of_piece(field, groups.on_lists(groups.m11(), 2), 45)
    :irreducible => List.filled_by(2, _ => random_matrix(field, 4000, edit rng))
    :two_halves => in_random_basis(layered(field, [2000, 2000], :above, 2, edit rng), edit rng)
    :cyclic => {
      turns: List<Permutation> = [groups.rotation(2000, 1), groups.rotation(2000, 7)]
      in_random_basis(matrices_of(field, turns), edit rng)
    }
    :dihedral => in_random_basis(matrices_of(field, groups.dihedral(2000)), edit rng)
    :arithmetic | :tensor_square => none
  }
}

// Each repeat has another seed, so that the mean doesn't rest on one search's luck.
fn time_split(part: Part, whole: Representation) {
  var pieces = 0
  time = mean_time(seed => {
    found = meataxe.split(whole, Options { seed })
    if not found.is_complete() { panic("seed {seed} left a piece undecided") }
    pieces = found.pieces.size
  })

  Console.print("{whole.field} {part}: {time} ({pieces.with_noun("piece", "pieces")})")
}

fn time_arithmetic(field: Field, size: Size, edit rng: Rng) {
  a = random_matrix(field, size, edit rng)
  b = random_matrix(field, size, edit rng)
  rows = a.to_rows()
  turn = groups.rotation(size, 1)
  var invertible = copy a
  while invertible.rank() < size { invertible = random_matrix(field, size, edit rng) }

  // Using each answer keeps the compiler from dropping the work.
  var total = 0
  times = [
    "from_rows {mean_time(_ => { total += Matrix.from_rows(field, rows).get(0, 0) })}",
    "filled_by {mean_time(_ => { total += matrices_of(field, [turn])[0].get(0, 1) })}",
    "product {mean_time(_ => { total += a.times(b).get(0, 0) })}",
    "rank {mean_time(_ => { total += a.rank() })}",
    "null space {mean_time(_ => { total += a.null_space().rows })}",
    "inverse {mean_time(_ => { total += Int(invertible.inverse() is none) })}",
  ]

  if total > 0 { Console.print("{field} {size}: {times.join(", ")}") }
}

fn main() {
  arguments = Env.args().map(argument => "{argument}")
  parts = arguments.filter_map(argument => Part.from_name(argument))
  fields = arguments.filter_map(argument => Field.from_name(argument))
  for part in Part.all.filter(part => parts.is_empty() or parts.has(part)) {
    for field in Field.all.filter(field => fields.is_empty() or fields.has(field)) {
      var rng = random.new(1)
      if part is :arithmetic {
        for size in [1000, 4000] { time_arithmetic(field, size, edit rng) }
      } else if generators_of(part, field, edit rng) is some(generators) {
        time_split(part, Representation.new(generators))
      }
    }
  }
}
