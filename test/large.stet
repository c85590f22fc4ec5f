// Splits a large representation over each field, and checks the answer with plain arithmetic. Whole
// plain products would be slow, so both sides of each equation are applied to random vectors.
//
// The argument is the dimension. The default suits a run without optimization, so `stet test
// --scripts` runs this file itself. The programs in checks/ need an optimized build, which takes a
// shell script.
import meataxe { Field, Matrix, Representation }
import random { Rng }
import /checks/wrong { Wrong }
import /inputs/matrices { in_random_basis, layered }

const default_size = 300

// A wrong equation survives each vector with a chance of at most one in two.
const trials = 12

fn apply(vector: [Int], matrix: Matrix) -> List<Int> {
  var image = List.filled(matrix.columns, 0)
  for row, factor in vector {
    for column, edit entry in image { entry += factor * matrix.get(row, column) }
  }

  image.map(entry => entry % matrix.field.order)
}

fn try_field(field: Field, size: Size, edit rng: Rng) {
  (what, lower) = ("the split over {field}", size * 2 / 5)
  layers = layered(field, [lower, size - lower], :above, 2, edit rng)
  whole = Representation.new(in_random_basis(layers, edit rng))
  found = meataxe.split(whole)
  if found.dimensions() != [lower, size - lower] or not found.is_complete() {
    fail Wrong { what, why: "found {found.dimensions()}, complete: {found.is_complete()}" }
  }

  found.check(whole)
  subspace = found.subspace(1)
  for trial in 0..trials {
    generator = whole.generators[trial % 2]
    (inside, outside) = (found.pieces[0].action, found.pieces[1].action)
    vector = List.filled_by(size, _ => rng.below(field.order))
    if apply(apply(vector, found.basis), found.inverse) != vector {
      fail Wrong { what, why: "the inverse is wrong" }
    }

    moved = apply(apply(vector[..lower], subspace), generator)
    if moved != apply(apply(vector[..lower], inside.generators[trial % 2]), subspace) {
      fail Wrong { what, why: "the subspace isn't acted on as its piece says" }
    }

    image = apply(apply(apply(vector, found.basis), generator), found.inverse)
    if image[lower..] != apply(vector[lower..], outside.generators[trial % 2]) {
      fail Wrong { what, why: "the quotient isn't acted on as its piece says" }
    }
  }
}

fn main() {
  size = match Env.args() {
    [] => default_size
    [argument, ..] => argument.to_int() else panic("the dimension has to be a number")
  }

  var rng = random.new(1)
  for field in Field.all { try_field(field, size, edit rng) }
}
