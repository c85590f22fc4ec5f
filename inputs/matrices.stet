// Makes the matrices that are timed and checked at full size.
import meataxe { Field, Matrix }
import random { Rng }
import ./groups { Permutation }

pub fn random_matrix(field: Field, size: Size, edit rng: Rng) -> Matrix {
  Matrix.filled_by(field, size, size, (_, _) => rng.below(field.order))
}

pub fn matrices_of(field: Field, group: [Permutation]) -> List<Matrix> {
  group.map(images => {
    Matrix.filled_by(field, images.size, images.size, (from, to) => Int(images[from] == to))
  })
}

// Returns the matrix with ones on its diagonal and just below it, whose pieces are one long chain.
pub fn jordan_block(field: Field, size: Size) -> Matrix {
  Matrix.filled_by(field, size, size, (row, column) => Int(0 <= row - column <= 1))
}

// Which of the blocks beside the diagonal are zero.
pub type Zeros = above | below | above_and_below

// Returns `count` matrices that are random but for those zeros, with blocks of these sizes on their
// diagonals.
pub fn layered(
  field: Field,
  sizes: [Int],
  zeros: Zeros,
  count: Size,
  edit rng: Rng,
) -> List<Matrix> {
  layers = List.filled_by(sizes.size, layer => List.filled(sizes[layer], layer)).flatten()
  List.filled_by(count, _ => Matrix.filled_by(field, layers.size, layers.size, (row, column) => {
    is_zero = match zeros {
      :above => layers[row] < layers[column]
      :below => layers[row] > layers[column]
      :above_and_below => layers[row] != layers[column]
    }

    if is_zero { 0 } else { rng.below(field.order) }
  }))
}

// Returns a random invertible matrix, and its inverse.
pub fn random_basis(field: Field, size: Size, edit rng: Rng) -> (Matrix, Matrix) {
  loop {
    basis = random_matrix(field, size, edit rng)
    if basis.inverse() is some(inverse) { return (basis, inverse) }
  }
}

pub fn in_random_basis(generators: [Matrix], edit rng: Rng) -> List<Matrix> {
  (basis, inverse) = random_basis(generators[0].field, generators[0].rows, edit rng)
  generators.map(generator => basis.times(generator).times(inverse))
}
