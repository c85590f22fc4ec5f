import random
import ./certificate
import ./field { Field }
import ./samples

// Swapping two coordinates preserves the line of [1, 1], and negates the quotient by it.
fn swapping() -> Representation { samples.of_rows(:gf5, [[[1, 0], [0, 1]], [[0, 1], [1, 0]]]) }

fn line(first: Int, second: Int) -> Piece {
  action = samples.of_rows(:gf5, [[[first]], [[second]]])
  Piece { action, verdict: :irreducible(certificate.for_a_line(action)) }
}

fn by_hand() -> Decomposition {
  Decomposition {
    basis: Matrix.from_rows(:gf5, [[1, 1], [0, 1]]),
    inverse: Matrix.from_rows(:gf5, [[1, -1], [0, 1]]),
    pieces: [line(1, 1), line(1, -1)],
  }
}

fn with_pieces(pieces: List<Piece>) -> Decomposition { Decomposition { ..by_hand(), pieces } }

test "a decomposition that was worked out by hand is accepted" {
  found = by_hand()
  expect found.check(swapping()) succeeds
  expect found.dimensions() == [1, 1] and found.is_complete()
  expect found.subspace(1).to_rows() == [[1, 1]]
  expect found.subspace(0).rows == 0 and found.subspace(2) == found.basis
}

test "a piece may be left undecided, but can't borrow another's proof" {
  one = Matrix.identity(:gf5, 2)
  var unsplit = Decomposition {
    basis: one,
    inverse: one,
    pieces: [Piece { action: swapping(), verdict: :undecided }],
  }

  expect unsplit.check(swapping()) succeeds
  expect not unsplit.is_complete()
  unsplit.pieces[0].verdict = line(1, 1).verdict
  expect unsplit.check(swapping()) fails :bad_certificate(0, :malformed)
}

test "a wrong certificate is blamed on its own piece" {
  var found = by_hand()
  if edit found.pieces[1].verdict is :irreducible(proof) { proof.polynomial = [1] }
  expect found.check(swapping()) fails :bad_certificate(1, :reducible_polynomial)
}

test "pieces of the wrong shape or total are refused" {
  expect with_pieces([line(1, 1)]).check(swapping()) fails :wrong_total
  expect with_pieces([line(1, 1), line(1, -1), line(1, 1)]).check(swapping()) fails :wrong_total

  action = each(
    samples.of_rows(:gf5, [[], []]),
    samples.of_rows(:gf7, [[[1]], [[4]]]),
    samples.of_rows(:gf5, [[[1]]]),
  )

  pieces: List<Piece> = [line(1, 1), Piece { action, verdict: :undecided }]
  expect with_pieces(pieces).check(swapping()) fails :misshapen_piece(1)
}

test "a basis that isn't invertible, or doesn't fit, is refused" {
  bad = each(Matrix.zero(:gf5, 2, 2), Matrix.identity(:gf7, 2), Matrix.identity(:gf5, 3))
  expect Decomposition { ..by_hand(), basis: bad }.check(swapping()) fails :bad_basis
  expect Decomposition { ..by_hand(), inverse: bad }.check(swapping()) fails :bad_basis
}

test "a split with no pieces needs a basis over the original's field" {
  (whole, empty) = (samples.of_rows(:gf5, [[]]), Matrix.zero(:gf7, 0, 0))
  expect Decomposition { basis: empty, inverse: empty, pieces: [] }.check(whole) fails :bad_basis
}

test "a subspace that only some of the matrices preserve is refused" {
  one = Matrix.identity(:gf5, 2)
  expect Decomposition { ..by_hand(), basis: one, inverse: one }.check(
    swapping()
  ) fails :not_preserved(0, 1)
}

test "pieces that the basis doesn't reveal are refused" {
  expect with_pieces([line(1, -1), line(1, 1)]).check(swapping()) fails :wrong_block(0, 1)
  expect with_pieces([line(1, 1), line(2, -1)]).check(swapping()) fails :wrong_block(1, 0)
}

test "one wrong entry in or beside a block is noticed, and no other is" (field: Field, seed: u64) {
  var rng = random.new(seed)
  (start, size) = (rng.below(600), 1 + rng.below(70))
  (end, total) = (start + size, start + size + rng.below(600))
  var form = Matrix.zero(field, total, total)
  block = Matrix.filled_by(field, size, size, (row, column) => {
    entry = rng.below(field.order)
    form.set(start + row, start + column, entry)
    entry
  })

  edges =
    [start - 1, start, end - 1, end, total - 1, rng.below(total)].filter(at => 0 <= at < total)
  for row in edges {
    for column in edges {
      entry = Int(form.get(row, column))
      form.set(row, column, entry + 1 + rng.below(field.order - 1))
      expect has_zeros_beside(form, start, size) != (start <= row < end and column >= end)
      expect has_block(form, start, block) != (start <= row < end and start <= column < end)
      form.set(row, column, entry)
    }
  }
}

test "a flaw says where it is" {
  expect "{Flaw.not_preserved(0, 1)}" == "matrix 1 doesn't preserve piece 0's subspace"
  expect "{Flaw.bad_certificate(2, :reducible_polynomial)}"
    == "for piece 2, the certificate proves nothing, since its polynomial isn't irreducible"
}
