// Makes the matrices that are timed and checked at full size.
import meataxe { Field, Matrix }
import random { Rng }
import ./groups { Permutation }

pub fn random_matrix(field: Field, size: Size, edit rng: Rng) -> Matrix {
  Matrix.filled_by(field, size, size, (_, _) => rng.below(field.order))
}

pub fn matrices_of(field: Field, group: [Permutation]) -> List<Matrix> {
  group.map(images => {
    Matrix.filled_by(field, images.size, images.size, (from, to) => Int(images[from] == to))
  })
}

pub fn in_random_basis(generators: [Matrix], edit rng: Rng) -> List<Matrix> {
  loop {
    basis = random_matrix(generators[0].field, generators[0].rows, edit rng)
    inverse = basis.inverse() else continue
    return generators.map(generator => basis.times(generator).times(inverse))
  }
}
