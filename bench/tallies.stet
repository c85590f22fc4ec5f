// Times tallying and checking beside splitting, for many pieces, many kinds and large pieces.
//
// The arguments choose shapes and fields by name, as in `cycle gf2`. The default is all.
import meataxe { Catalogue, Field, Matrix, Options, Representation }
import random { Rng }
import /inputs/groups
import /inputs/matrices { in_random_basis, layered, matrices_of }

type Shape =
  | m24_triples
  | s7_5040
  | scalars
  | diagonal
  | cycle
  | small_dense
  | one_dense
  | two_dense
  | symmetric
  | long_cycle
  | dihedral

fn generators_of(shape: Shape, field: Field, edit rng: Rng) -> List<Matrix> {
  match shape {
    :m24_triples => matrices_of(field, groups.on_sets(groups.m24(), 3))
    :s7_5040 => matrices_of(field, groups.on_lists(groups.symmetric(7), 7))
    :scalars => [Matrix.identity(field, 1000)]
    :diagonal => blocks(field, 1000, 1, edit rng)
    :cycle => matrices_of(field, groups.cyclic(points_for_many_kinds(field)))
    :small_dense => blocks(field, 300, 6, edit rng)
    :one_dense => blocks(field, 1, 2000, edit rng)
    :two_dense => blocks(field, 2, 1500, edit rng)
    :symmetric => matrices_of(field, groups.symmetric(2000))
    :long_cycle => matrices_of(field, groups.cyclic(2063))
    :dihedral => matrices_of(field, groups.dihedral(2063))
  }
}

// Each is one less than a power of the prime.
table points_for_many_kinds(field: Field) -> Size {
  :gf2  => 4095
  :gf3  => 2186
  :gf5  => 3124
  :gf7  => 2400
  :gf11 => 1330
  :gf13 => 2196
}

// Returns three matrices with random blocks down their diagonals.
fn blocks(field: Field, count: Size, size: Size, edit rng: Rng) -> List<Matrix> {
  layered(field, List.filled(count, Int(size)), :above_and_below, 3, edit rng)
}

// Adding a split again, in another basis, has to find a T for every piece.
type Stage = split | add | split_again | add_again | check_tally | check_catalogue

const seeds = 3

fn timed<T, E>(edit total: Duration, work: fn() -> T fails E) -> T fails E {
  start = Clock.monotonic()
  answer = work()
  total += Clock.monotonic() - start
  answer
}

fn time_shape(shape: Shape, field: Field) {
  var rng = random.new(1), times = List.filled(Stage.all.size, 0s), kinds = 0
  whole = Representation.new(generators_of(shape, field, edit rng))
  disguised = Representation.new(in_random_basis(whole.generators, edit rng))
  for seed in 1..=seeds {
    var known = Catalogue.new(field, whole.generators.size)
    found = timed(edit times[Int(Stage.split)], () => meataxe.split(whole, Options { seed }))
    _ = timed(edit times[Int(Stage.add)], () => known.add(found))
    again = timed(edit times[Int(Stage.split_again)], () => meataxe.split(disguised, Options {
      seed: -seed,
    }))

    tally = timed(edit times[Int(Stage.add_again)], () => known.add(again))
    timed(edit times[Int(Stage.check_tally)], () => tally.check(again, known))
    timed(edit times[Int(Stage.check_catalogue)], () => known.check())
    kinds = known.kinds.size
  }

  means = Stage.all.map(stage => "{stage} {(times[Int(stage)] / seeds).ms()}").join(", ")
  Console.print("{field} {shape} ({kinds.with_noun("kind", "kinds")}), in ms: {means}")
}

fn main() {
  arguments = Env.args().map(argument => "{argument}")
  shapes = arguments.filter_map(argument => Shape.from_name(argument))
  fields = arguments.filter_map(argument => Field.from_name(argument))
  for shape in Shape.all.filter(shape => shapes.is_empty() or shapes.has(shape)) {
    for field in Field.all.filter(field => fields.is_empty() or fields.has(field)) {
      time_shape(shape, field)
    }
  }
}
