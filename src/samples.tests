// Representations for the tests to work on.
import random { Rng }
import ./catalogue { Catalogue }
import ./combination { Step }
import ./decomposition { Decomposition, Piece }
import ./field { Field }
import ./matrix { Matrix }
import ./plain { Rows }
import ./polynomial { Polynomial }
import ./representation { Representation }
import ./splitting

pub fn of_rows(field: Field, generators: [Rows]) -> Representation {
  Representation.new(generators.map(rows => Matrix.from_rows(field, rows))) catch e { panic("{e}") }
}

pub fn rows_of(representation: Representation) -> List<Rows> {
  representation.generators.map(generator => generator.to_rows())
}

// Returns the same representation in a random basis, where its subspaces can't be read off.
pub fn disguised(edit rng: Rng, original: Representation) -> Representation {
  (basis, inverse) = random_basis(edit rng, original.field, original.dimension)
  generators = original.generators.map(generator => basis.times(generator).times(inverse))
  Representation.new(generators) catch e { panic("{e}") }
}

// Returns a random invertible matrix, and its inverse.
pub fn random_basis(edit rng: Rng, field: Field, size: Size) -> (Matrix, Matrix) {
  loop {
    basis = Matrix.filled_by(field, size, size, (_, _) => rng.below(field.order))
    if basis.inverse() is some(inverse) { return (basis, inverse) }
  }
}

// Returns random block lower triangular matrices, with blocks of these sizes, in disguise.
pub fn layered(edit rng: Rng, field: Field, sizes: [Int], count: Size) -> Representation {
  block_of = List.filled_by(sizes.size, block => List.filled(sizes[block], block)).flatten()
  generators = List.filled_by(count, _ => block_of.map(row_block => {
    block_of.map(block => if block <= row_block { rng.below(field.order) } else { 0 })
  }))

  disguised(edit rng, of_rows(field, generators))
}

// Returns random matrices of `size` by `size` blocks, which are all polynomials in one random
// matrix of this degree. So the pieces tend to be ones that would split over a larger field.
pub fn over_extension(
  edit rng: Rng,
  field: Field,
  degree: Size,
  size: Size,
  count: Size,
) -> Representation {
  root = plain.random_rows(edit rng, field.order, degree, degree)
  of_rows(field, List.filled_by(count, _ => {
    polynomials = plain.random_rows(edit rng, field.order, size * size, degree)
    blocks = polynomials.map(polynomial => plain.evaluate(field.order, polynomial, root))
    List.filled_by(size * degree, row => List.filled_by(size * degree, column => {
      blocks[row / degree * size + column / degree][row % degree][column % degree]
    }))
  }))
}

// The symmetric group on this many points, which permutes the coordinates.
pub fn symmetric_group(field: Field, points: Size) -> Representation {
  exchange = List.filled_by(points, point => if point < 2 { 1 - point } else { point })
  permutations(field, [exchange, List.filled_by(points, point => (point + 1) % points)])
}

pub fn cyclic_group(field: Field, points: Size) -> Representation {
  permutations(field, [List.filled_by(points, point => (point + 1) % points)])
}

// Each generator lists the image of each point.
pub fn permutations(field: Field, generators: [List<Int>]) -> Representation {
  of_rows(field, generators.map(images => {
    images.map(image => List.filled_by(images.size, point => Int(point == image)))
  }))
}

// Returns the tensor product, on which each pair of generators acts together.
pub fn tensor(a: Representation, b: Representation) -> Representation {
  (left, right) = (rows_of(a), rows_of(b))
  of_rows(a.field, List.filled_by(left.size, index => {
    left[index].flat_map(outer => right[index].map(inner => {
      outer.flat_map(factor => inner.map(entry => factor * entry))
    }))
  }))
}

// How the matrices act on one part of a space. A chain is one Jordan block.
pub type Kind = lines | cycle | chain | dense

// `tied_to` has the indexes of the earlier parts that this one's vectors are sent into.
pub data Part { kind: Kind, size: Size, tied_to: List<Int> = [] }

// Returns block lower triangular matrices, with random blocks where two parts are tied.
pub fn glued(edit rng: Rng, field: Field, parts: [Part], count: Size) -> Representation {
  places = List
    .filled_by(parts.size, index => List.filled_by(parts[index].size, at => (index, at)))
    .flatten()
  generators = List.filled_by(count, turn => {
    Matrix.filled_by(field, places.size, places.size, (row, column) => {
      ((from, y), (to, x)) = (places[row], places[column])
      part = parts[from]
      if to != from {
        return if part.tied_to.has(to) { rng.below(field.order) } else { 0 }
      }

      match part.kind {
        :lines => Int(x == y)
        :cycle => Int(x == (y + turn + 1) % part.size)
        :chain => Int(0 <= y - x <= 1)
        :dense => rng.below(field.order)
      }
    })
  })

  Representation.new(generators) catch e { panic("{e}") }
}

// Returns the companion matrix of a random irreducible polynomial.
pub fn irreducible_block(edit rng: Rng, field: Field, size: Size) -> Matrix {
  loop {
    rule = List.filled_by(size, _ => u8(rng.below(field.order)))
    if not Polynomial(field, rule + [1]).is_irreducible() { continue }
    return Matrix.filled_by(field, size, size, (row, column) => {
      if row + 1 < size { Int(column == row + 1) } else { -Int(rule[column]) }
    })
  }
}

// The first matrix has the blocks down its diagonal, and the second ties each block to the next.
pub fn tied_in_order(field: Field, blocks: [Matrix]) -> Representation {
  size = blocks.sum(block => block.rows)
  var diagonal = Matrix.zero(field, size, size), ties = Matrix.identity(field, size), start = 0
  for block in blocks {
    for row, entries in block.to_rows() {
      for column, entry in entries { diagonal.set(start + row, start + column, entry) }
    }

    if start + block.rows < size { ties.set(start, start + block.rows, 1) }
    start += block.rows
  }

  Representation.new([diagonal, ties]) catch e { panic("{e}") }
}

// The action has to be irreducible.
pub fn piece_of(action: Representation) -> Piece {
  [piece] = splitting.propose(action, splitting.Options {}).pieces else panic("it has split")
  piece
}

// Returns the split of the pieces' direct sum.
pub fn split_of(pieces: List<Piece>) -> Decomposition {
  one = Matrix.identity(pieces[0].action.field, pieces.sum(piece => piece.action.dimension))
  Decomposition { basis: one, inverse: one, pieces }
}

// Two shears modulo 5. Such pieces are the same just when their two entries' products are.
pub fn shears(upper: Int, lower: Int) -> Piece {
  piece_of(of_rows(:gf5, [[[1, upper], [0, 1]], [[1, 0], [lower, 1]]]))
}

pub fn with_false_certificate(take piece: Piece) -> Piece {
  if edit piece.verdict is :irreducible(proof) { proof.vector = proof.vector.scaled(0) }
  piece
}

// This was worked out by hand. Its one step multiplies the two matrices.
pub fn small_catalogue() -> Catalogue {
  Catalogue {
    field: :gf5,
    matrix_count: 2,
    kinds: [
      catalogue.Kind { name: "1a", piece: piece_of(of_rows(:gf5, [[[1]], [[1]]])), traces: [] },
      catalogue.Kind { name: "2a", piece: shears(1, 1), traces: [3] },
      catalogue.Kind { name: "2b", piece: shears(1, 2), traces: [4] },
    ],
    steps: [Step { left: [1, 0, 0], right: [0, 1, 0], added: [0, 0, 0] }],
  }
}
