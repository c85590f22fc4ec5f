import random
import ./evidence
import ./field { Field }
import ./plain
import ./plain_check
import ./samples { piece_of, shears, with_false_certificate }
import ./splitting { Options }

type Small = Int where 1 <= it <= 3

// Compares two certified pieces, and has the second checker look at the evidence.
fn is_called_same(first: Piece, second: Piece) -> Bool {
  prime = first.action.field.order
  (a, b) = (samples.rows_of(first.action), samples.rows_of(second.action))
  found = compare(first, second)
  expect found.check(first, second) succeeds
  expect match found {
    :same(basis) => plain.turns_into(prime, basis.to_rows(), a, b)
    :different(steps) => plain_check.tell_apart(prime, evidence.plain_steps(steps), a, b)
    :undecided => false
  }

  found is :same(_)
}

test "pieces whose matrices are similar one by one may still be different" {
  (p, q, r) = (shears(1, 1), shears(1, 2), shears(2, 3))
  expect is_called_same(p, r) and not is_called_same(p, q)
  expect compare(p, r).check(p, q) fails :bad_basis
  expect compare(p, q).check(p, r) fails :not_told_apart
}

test "any two certified pieces get the answer that solving for T's entries gives" (
  field: Field,
  degree: Small,
  size: Small,
  count: Small,
  seed: Int,
) {
  var rng = random.new(seed)
  whole = samples.over_extension(edit rng, field, degree, size, count)
  for other in [whole, whole.transposed()] {
    others = splitting.propose(samples.disguised(edit rng, other), Options {}).pieces
    for first in splitting.propose(whole, Options { seed }).pieces {
      for second in others {
        (a, b) = (samples.rows_of(first.action), samples.rows_of(second.action))
        expect is_called_same(first, second) == plain.are_same(field.order, a, b)
      }
    }
  }
}

test "pieces are told apart when only a long product's trace differs" {
  // The first matrix moves along a chain, and the second goes back to its start.
  chain = Matrix.filled_by(:gf3, 40, 40, (row, column) => Int(column == row + 1))
  back = Matrix.filled_by(:gf3, 40, 40, (row, column) => Int(row == 39 and column == 0))
  first = piece_of(Representation.new([chain, back]))
  expect not is_called_same(first, piece_of(Representation.new([chain, back.scaled(2)])))
}

test "a comparison is undecided just when a piece is" {
  p = shears(1, 1)
  open = Piece { action: each(p.action, samples.symmetric_group(:gf5, 3)), verdict: :undecided }
  (first, second) = each((p, open), (open, p), (open, open))
  expect compare(first, second) == :undecided
  expect Comparison.undecided.check(first, second) succeeds
  expect Comparison.undecided.check(p, p) fails :wrong_verdict
  expect Comparison.same(Matrix.identity(:gf5, 2)).check(first, second) fails :wrong_verdict
  expect Comparison.different([]).check(first, second) fails :wrong_verdict
}

test "pieces that can't be compared give a failure that says why" {
  (p, forged) = (shears(1, 1), with_false_certificate(shears(1, 1)))
  open = Piece { ..p, verdict: :undecided }
  other_field = piece_of(samples.of_rows(:gf3, [[[1]], [[1]]]))
  one_matrix = piece_of(samples.of_rows(:gf5, [[[1]]]))
  expect compare(p, other_field) fails :different_fields
  expect compare(open, one_matrix) fails :different_counts
  expect compare(forged, p) fails :bad_first_certificate(:spins_to_less)
  expect compare(each(p, open), forged) fails :bad_second_certificate(:spins_to_less)

  answer = each(Comparison.undecided, :different([]), :same(Matrix.identity(:gf5, 2)))
  expect answer.check(p, other_field) fails :incomparable(:different_fields)
  expect answer.check(p, one_matrix) fails :incomparable(:different_counts)
  expect answer.check(forged, p) fails :incomparable(:bad_first_certificate(_))
  expect answer.check(p, forged) fails :incomparable(:bad_second_certificate(_))
}

test "a T that's singular, or has the wrong size or field, is refused" {
  p = shears(1, 1)
  basis = each(
    Matrix.zero(:gf5, 2, 2),
    Matrix.zero(:gf5, 0, 0),
    Matrix.zero(:gf5, 2, 3),
    Matrix.identity(:gf5, 3),
    Matrix.identity(:gf7, 2),
  )

  expect Comparison.same(basis).check(p, p) fails :bad_basis
}

test "pieces of different dimensions need no steps, and no T joins them" {
  (p, line) = (shears(1, 1), piece_of(samples.of_rows(:gf5, [[[1]], [[1]]])))
  expect compare(p, line) == :different([])
  expect Comparison.different([]).check(p, shears(1, 2)) fails :not_told_apart
  expect Comparison.same(Matrix.identity(:gf5, each(1, 2))).check(p, line) fails :bad_basis
}

test "steps whose weights don't fit are refused" {
  bad: List<u8> = each([], [1, 1], [1, 1, 1, 1], [1, 5, 1])
  good = Step { left: [1, 0, 0], right: [0, 1, 0], added: [0, 0, 0] }
  step = each(Step { ..good, left: bad }, Step { ..good, right: bad }, Step { ..good, added: bad })
  (p, q) = (shears(1, 1), shears(1, 2))
  expect Comparison.different([good]).check(p, q) succeeds
  expect Comparison.different([good, step]).check(p, q) fails :malformed_steps
}
