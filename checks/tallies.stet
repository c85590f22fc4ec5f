// Tallies large representations whose pieces are known. It's too slow without the optimizer, so
// test/tallies.sh runs it.
import meataxe { Catalogue, Decomposition, Matrix, Options, Representation }
import random
import /inputs/groups
import /inputs/matrices { in_random_basis, matrices_of }

fn split(generators: List<Matrix>, seed: Int) -> Decomposition {
  meataxe.split(Representation.new(generators), Options { seed })
}

fn expect_tally(edit known: Catalogue, found: Decomposition, expected: Str) {
  tally = known.add(found)
  if "{tally}" != expected { panic("expected {expected}, and got {tally}") }
  tally.check(found, known)
  known.check()
}

fn pick_and_check(given: Decomposition, places: [Int], expected: List<Matrix>) -> Decomposition {
  picked = meataxe.pick(given, places)
  picked.check(Representation.new(expected))
  if picked.basis != given.basis { panic("picking changed the basis") }
  picked
}

fn try_m24(seed: Int) {
  var known = Catalogue.new(:gf2, 3), rng = random.new(seed)
  expect_tally(edit known, split(matrices_of(:gf2, groups.m24()), seed), "1a^2 + 11a + 11b")

  triples = matrices_of(:gf2, groups.on_sets(groups.m24(), 3))
  expected = "1a^6 + 11a^7 + 11b^7 + 44a^5 + 44b^5 + 120a^4 + 220a + 220b + 252a^2"
  expect_tally(edit known, split(triples, seed), expected)

  before = copy known
  expect_tally(edit known, split(in_random_basis(triples, edit rng), seed + 1), expected)

  (a, b, c) = (triples[0], triples[1], triples[2])
  expect_tally(edit known, pick_and_check(split([c, a, b], seed), [1, 2, 0], triples), expected)
  spare = split([a.times(c), c, b, a], seed)
  expect_tally(edit known, pick_and_check(spare, [3, 2, 1], triples), expected)
  if known != before { panic("the same pieces changed the catalogue") }
}

// The two pieces of dimension 32 would split over GF(4).
fn try_m11(seed: Int) {
  var known = Catalogue.new(:gf2, 2)
  pair = matrices_of(:gf2, groups.on_lists(groups.m11(), 3))
  expected = "1a^14 + 10a^12 + 32a^2 + 44a^18"
  found = split(pair, seed)
  expect_tally(edit known, found, expected)

  twins = found.pieces.filter(piece => piece.action.dimension == 32)
  if meataxe.compare(twins[0], twins[1]) is not :same(_) { panic("seed {seed} tells 32s apart") }

  known = Catalogue.new(:gf2, 2)
  spare = split(pair + [pair[0].times(pair[1])], seed)
  expect_tally(edit known, pick_and_check(spare, [0, 1], pair), expected)
}

fn try_s7(seed: Int) {
  var known = Catalogue.new(:gf3, 2)
  expected = "1a^99 + 1b^99 + 6a^27 + 6b^27 + 13a^63 + 13b^63 + 15a^36 + 15b^36 + 20a^90"
  expect_tally(
    edit known,
    split(matrices_of(:gf3, groups.on_lists(groups.symmetric(7), 7)), seed),
    expected,
  )
}

// A pair of matrices and their transposes agree on the trace of every short product.
fn try_large_pieces(seed: Int) {
  var known = Catalogue.new(:gf13, 2), rng = random.new(seed)
  pair = List.filled_by(2, _ => matrices.random_matrix(:gf13, 1100, edit rng))
  transposes = pair.map(matrix => matrix.transposed())
  for _ in 0..2 {
    expect_tally(edit known, split(in_random_basis(pair, edit rng), seed), "1100a")
    expect_tally(edit known, split(in_random_basis(transposes, edit rng), seed), "1100b")
  }
}

fn main() {
  for seed in 0..40 { try_m11(seed) }
  for seed in 0..3 {
    try_m24(seed)
    try_s7(seed)
    try_large_pieces(seed)
  }
}
