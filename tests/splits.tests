// A split is true, calls a piece irreducible only if it is, and finds the pieces that are known.
import json
import meataxe { Field, Matrix, Options, Piece, Representation, split }
import random
import /src/evidence
import /src/plain
import /src/plain_check { Evidence }
import /src/samples
import ./helpers { Sizes, Small, expect_true_of, failure_of }
import ./triangle { triangle }

// Returns the dimensions of the composition factors, in increasing order.
fn factors_of(whole: Representation) -> List<Size> {
  found = split(whole)
  expect found.check(whole) succeeds
  expect found.is_complete()
  found.dimensions().sorted()
}

// Splits and verdicts, against plain arithmetic and brute force.

test "hidden layers are split into pieces that brute force finds irreducible" (
  field: Field,
  sizes: Sizes,
  count: Small,
  seed: Int,
) {
  var rng = random.new(seed)
  whole = samples.layered(edit rng, field, sizes, count)
  found = split(whole, Options { seed })
  expect_true_of(whole, found)
  expect found.is_complete()
  for piece in found.pieces {
    expect plain.is_irreducible(field.order, samples.rows_of(piece.action))
  }
}

test "every pair of 2 by 2 matrices over GF(2) gets brute force's verdict" {
  for number in 0..256 {
    e = plain.digits(number, 2, 8)
    generators: List<plain.Rows> = [[[e[0], e[1]], [e[2], e[3]]], [[e[4], e[5]], [e[6], e[7]]]]
    expected: List<Size> = if plain.is_irreducible(2, generators) { [2] } else { [1, 1] }
    expect factors_of(samples.of_rows(:gf2, generators)) == expected
  }
}

test "a search that runs out of attempts says undecided, and is still true" (
  field: Field,
  sizes: Sizes,
  seed: Int,
) {
  var rng = random.new(seed)
  whole = samples.layered(edit rng, field, sizes + [2], 2)
  expect split(whole, Options { attempts: 0 }).pieces
    == [Piece { action: whole, verdict: :undecided }]

  found = split(whole, Options { seed, attempts: 1 })
  expect_true_of(whole, found)
  for piece in found.pieces {
    if piece.verdict is :irreducible(_) {
      expect plain.is_irreducible(field.order, samples.rows_of(piece.action))
    }
  }
}

test "the zero space has no pieces, and a line needs no search" {
  expect split(Representation.new([Matrix.zero(:gf3, 0, 0)])).pieces.is_empty()
  expect split(Representation.new([Matrix.zero(:gf3, 1, 1)]), Options { attempts: 0 }).is_complete()
}

test "there's no subspace of a negative count of pieces, or of more than there are" {
  found = split(triangle(:gf5))
  expect failure_of(() => found.subspace(3)) == "there's no subspace of 3 pieces"
  expect failure_of(() => found.subspace(-1)) == "there's no subspace of -1 pieces"
}

// Representations whose pieces are known.

test "a symmetric group's points split once more when the prime divides their number" {
  field = each(Field.all)
  points = each(5, 6, 7, 22, 39, 70)
  expected: List<Size> = if points % field.order == 0 {
    [1, 1, points - 2]
  } else {
    [1, points - 1]
  }

  expect factors_of(samples.symmetric_group(field, points)) == expected
}

// The expected dimensions are those of the Golay codes, and of their quotients.
test "Mathieu groups and cyclic shifts reveal the Golay codes" {
  shift = List.filled_by(23, point => (point + 1) % 23) + [23]
  mix: List<Int> = [
    0, 1, 16, 12, 3, 5, 8, 17, 2, 6, 11, 22, 13, 18, 19, 14, 9, 10, 4, 21, 15, 20, 7, 23,
  ]
  turn: List<Int> = [
    23, 22, 11, 15, 17, 9, 19, 13, 20, 5, 16, 2, 21, 7, 18, 3, 10, 4, 14, 6, 8, 12, 1, 0,
  ]
  expect factors_of(samples.permutations(:gf2, [shift, mix, turn])) == [1, 1, 11, 11]
  expect factors_of(samples.permutations(:gf3, [shift, mix, turn])) == [1, 1, 22]
  expect factors_of(samples.permutations(:gf5, [shift, mix, turn])) == [1, 23]
  expect factors_of(samples.cyclic_group(:gf2, 23)) == [1, 11, 11]
  expect factors_of(samples.cyclic_group(:gf3, 11)) == [1, 5, 5]
}

test "a piece that would split over a larger field is still proved irreducible" {
  expect factors_of(samples.cyclic_group(:gf2, 101)) == [1, 100]

  // The turn of order 3 has its eigenvalues in GF(4). Here it's mixed with a symmetric group's 4.
  turn = samples.of_rows(:gf2, [[[1, 0], [0, 1]], [[0, 1], [1, 1]]])
  expect factors_of(samples.tensor(samples.symmetric_group(:gf2, 5), turn)) == [2, 8]
}

test "repeated pieces are taken apart" {
  field = each(Field.gf7, :gf11, :gf13)
  var rng = random.new(4)
  points = samples.symmetric_group(field, 5)

  // By the character table of the symmetric group on five points.
  square = samples.disguised(edit rng, samples.tensor(points, points))
  expect factors_of(square) == [1, 1, 4, 4, 4, 5, 6]
  expect_true_of(square, split(square))
}

test "scalars, zeros and a group of the field's own order split into lines" {
  field = each(Field.all)
  order = Int(field.order)
  identity = Matrix.identity(field, 40)
  expect factors_of(Representation.new([identity.scaled(each(0, 1, -1))])) == List.filled(40, 1)
  expect factors_of(samples.cyclic_group(field, order)) == List.filled(order, 1)
}

// Over GF(2^20), these are the matrices [[a, 0], [b, a^2]]. Nearly every combination has the same
// irreducible polynomial on both halves, and only one null vector in a million is in the subspace.
test "two copies of a piece over a large field are split, even when they're twisted together" {
  // Multiplication by x, modulo the irreducible x^20 + x^3 + 1.
  x = Matrix.filled_by(:gf2, 20, 20, (row, column) => {
    Int(if row < 19 { column == row + 1 } else { column == 0 or column == 3 })
  })

  x_squared = x.times(x)
  diagonal = Matrix.filled_by(:gf2, 40, 40, (row, column) => {
    if row / 20 != column / 20 { return 0 }
    if row < 20 { x.get(row, column) } else { x_squared.get(row - 20, column - 20) }
  })

  shear = Matrix.filled_by(:gf2, 40, 40, (row, column) => Int(row == column or row == column + 20))
  twisted = Representation.new([diagonal, diagonal.times(diagonal).times(diagonal).times(shear)])
  var rng = random.new(1)
  found = split(samples.disguised(edit rng, twisted), Options { seed: each(0..8) })
  expect found.dimensions() == [20, 20] and found.is_complete()
}

// Ones that are large enough for the search to take its shortcuts.

// Returns the dimensions of the pieces of a polygon's corners, under its turns and maybe its flips.
// The turn's eigenvalues are roots of unity, and a piece has those that the field's order, as an
// exponent, and any flip take to each other.
fn polygon_factors(prime: Int, corners: Size, has_flips: Bool) -> List<Size> {
  var roots = corners
  while roots % prime == 0 { roots /= prime }

  var seen: Set<Int> = Set()
  var sizes: List<Size> = []
  for first in 0..roots {
    before = seen.size
    var root = first
    while not seen.has(root) {
      seen.add(root)
      if has_flips { seen.add((roots - root) % roots) }
      root = root * prime % roots
    }

    if seen.size > before {
      sizes.append(List.filled(corners / roots, seen.size - before))
    }
  }

  sizes.sorted()
}

test "a polygon's corners split into the many pieces that number theory says" {
  (field, has_flips, corners) = (each(Field.all), each(false, true), 165)
  turn = List.filled_by(corners, corner => (corner + 1) % corners)
  flip = List.filled_by(corners, corner => (corners - corner) % corners)
  var rng = random.new(2)
  polygon = samples.permutations(field, if has_flips { [turn, flip] } else { [turn] })
  expect factors_of(samples.disguised(edit rng, polygon))
    == polygon_factors(field.order, corners, has_flips)
}

test "large hidden layers are found, whether they're thick or thin" {
  field = each(Field.all)
  sizes: List<Size> = each([160], [70, 90], [8, 150, 1, 9])
  var rng = random.new(3)
  expect factors_of(samples.layered(edit rng, field, sizes, 4)) == sizes.sorted()
}

test "a large tensor square splits as the character table says" {
  var rng = random.new(5)
  points = samples.symmetric_group(:gf13, 12)
  square = samples.disguised(edit rng, samples.tensor(points, points))
  expect factors_of(square) == [1, 1, 11, 11, 11, 54, 55]
}

// Seeds and versions.

test "a seed always gives the same result" {
  whole = samples.symmetric_group(:gf3, 12)
  expect split(whole, Options { seed: 5 }) == split(whole, Options { seed: 5 })
  expect split(whole, Options { seed: 5 }) != split(whole, Options { seed: 6 })
}

const saved_by_earlier_versions = embed "../versions/saved/"

test "the evidence that earlier versions gave is still accepted" {
  for (_, bytes) in saved_by_earlier_versions {
    lines = (bytes.utf8() else panic("it's JSON")).lines()
    expect lines.size == 12
    for line in lines {
      (whole, found) = evidence.read(json.decode<Evidence>(line))
      expect_true_of(whole, found)
      expect found.is_complete() and found.dimensions().sorted() == factors_of(whole)
    }
  }
}
