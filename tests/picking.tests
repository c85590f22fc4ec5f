// Picking leaves each piece with its matrices at the listed places, and changes nothing else but a
// verdict that's no longer true.
import meataxe { Catalogue, Field, Matrix, Options, Piece, Representation, Unpickable, pick, split }
import random
import /src/plain
import /src/samples
import ./helpers { Sizes, Small, add_and_check, at_places, expect_true_of, names_in }
import ./triangle { catalogue_of_corners, triangle }

// Which matrices the pieces get.

test "a split of the turn and the flip fits the catalogue once they're exchanged" {
  var known = catalogue_of_corners()
  given = split(at_places(triangle(:gf5), [1, 0]), Options { seed: each(0..4) })
  picked = pick(given, [1, 0])
  expect_true_of(triangle(:gf5), picked)
  expect "{add_and_check(edit known, picked)}" == "1a + 2a"
  expect names_in(known) == ["1a", "2a"]
  expect "{add_and_check(edit known, given)}" == "1a + 2b"
}

test "a split with a spare matrix fits the catalogue once that's left out" {
  var known = catalogue_of_corners()
  pair = triangle(:gf5).generators
  whole = Representation.new([pair[0].times(pair[1])] + pair)
  given = split(whole, Options { seed: each(0..4) })
  expect known.add(given) fails :wrong_count

  picked = pick(given, [1, 2])
  expect_true_of(triangle(:gf5), picked)
  expect "{add_and_check(edit known, picked)}" == "1a + 2a"
}

test "a place may be repeated, and picking every place in order changes nothing" {
  (a, b) = (Matrix.from_rows(:gf5, [[1, 1], [0, 1]]), Matrix.from_rows(:gf5, [[1, 0], [2, 1]]))
  given = split(Representation.new([a, b]), Options { seed: each(0..4) })
  picked = pick(given, [1, 0, 1])
  expect picked.dimensions() == [2] and picked.is_complete()
  expect_true_of(Representation.new([b, a, b]), picked)
  expect pick(given, [0, 1]) == given
}

test "picking that leaves no matrix out keeps each verdict, and can be undone exactly" (
  field: Field,
  sizes: Sizes,
  count: Small,
  seed: Int,
) {
  var rng = random.new(seed)
  whole = samples.layered(edit rng, field, sizes, count)
  given = split(whole, Options { seed, attempts: [0, 1, 100, 100][rng.below(4)] })
  in_order = List.filled_by(count, place => Int(place))
  expect pick(given, in_order) == given

  var places = copy in_order
  for _ in 0..rng.below(4) { places.push(rng.below(count)) }
  rng.shuffle(edit places)
  picked = pick(given, places)
  expect_true_of(at_places(whole, places), picked)
  expect pick(picked, in_order.filter_map(place => places.find(place))) == given
}

// Which pieces stay certified.

test "picking leaves an undecided piece undecided, and a split with no pieces has every place" {
  var known = Catalogue.new(:gf5, 2)
  unsplit = split(triangle(:gf5), Options { attempts: 0 })
  expect "{add_and_check(edit known, pick(unsplit, [1, 0]))}" == "3?"

  line = Piece { action: samples.of_rows(:gf5, [[[1]], [[2]]]), verdict: :undecided }
  expect not pick(samples.split_of([line]), [1]).is_complete()

  nothing = split(samples.of_rows(:gf5, [[], []]))
  expect "{add_and_check(edit known, pick(nothing, [4]))}" == "0"
  expect pick(nothing, [Int.max_value()]) == nothing
  expect pick(nothing, []) fails :no_places
  expect pick(nothing, [4, -1]) fails :no_such_place(-1)
}

test "a triangle's plane stays certified for the turn alone, but the flip alone would split it" {
  (place, expected) = each((1, "1a + 2a"), (0, "1a + 2?"))
  var known = Catalogue.new(:gf5, 1)
  picked = pick(split(triangle(:gf5)), [place])
  expect_true_of(at_places(triangle(:gf5), [place]), picked)
  expect "{add_and_check(edit known, picked)}" == expected
}

test "a piece that picking left undecided can be split and added" {
  var known = Catalogue.new(:gf5, 1)
  picked = pick(split(triangle(:gf5)), [0])
  expect "{add_and_check(edit known, picked)}" == "1a + 2?"

  plane = picked.pieces.first_where(piece => piece.verdict is :undecided) else panic("there's one")
  expect "{add_and_check(edit known, split(plane.action))}" == "1a + 1b"
  expect known.get("1a")?.piece.action == samples.of_rows(:gf5, [[[1]]])
  expect known.get("1b")?.piece.action == samples.of_rows(:gf5, [[[4]]])
}

test "a certified piece stays certified just when brute force finds its picks irreducible" (
  field: Field,
  sizes: Sizes,
  count: Small,
  seed: Int,
) {
  var rng = random.new(seed)
  wholes = [
    samples.layered(edit rng, field, sizes, 3),
    samples.over_extension(edit rng, Field.all[rng.below(2)], 2, 2, 3),
  ]

  for whole in wholes {
    given = split(whole, Options { seed, attempts: [0, 1, 100, 100][rng.below(4)] })
    places = List.filled_by(count, _ => Int(rng.below(3)))
    picked = pick(given, places)
    expect_true_of(at_places(whole, places), picked)
    expect picked.basis == given.basis and picked.inverse == given.inverse
    expect picked.dimensions() == given.dimensions() and picked == pick(given, places)
    for index, piece in given.pieces {
      action = at_places(piece.action, places)
      is_certified = piece.verdict is :irreducible(_)
        and plain.is_irreducible(whole.field.order, samples.rows_of(action))
      expect picked.pieces[index].action == action
      expect (picked.pieces[index].verdict is :irreducible(_)) == is_certified
    }
  }
}

// What's refused. See misfits.tests too.

test "picking refuses an empty list, and names the first place that some piece lacks" {
  given = split(at_places(triangle(:gf5), [1, 0]))
  expect pick(given, []) fails :no_places
  expect pick(given, [0, 2]) fails :no_such_place(2)
  expect pick(given, [-1]) fails :no_such_place(-1)
  expect pick(given, [1, 7, Int.min_value()]) fails :no_such_place(7)

  short = samples.piece_of(samples.of_rows(:gf5, [[[1]]]))
  uneven = samples.split_of([samples.with_false_certificate(samples.shears(1, 1)), short])
  expect pick(uneven, [0, 1]) fails :no_such_place(1)
}

test "picking refuses a false certificate, even where the fault would be left out" {
  var given = split(at_places(triangle(:gf5), [1, 0]))
  index = each(0, 1)
  given.pieces[index] = samples.with_false_certificate(given.pieces[index])
  expect pick(given, [1, 0]) fails Unpickable.bad_certificate(index, :spins_to_less)

  var piece = samples.shears(1, 1)
  if edit piece.verdict is :irreducible(proof) { proof.steps[0].added[1] = 5 }
  expect pick(samples.split_of([piece]), [0]) fails :bad_certificate(0, :malformed)
}

test "a failure to pick says what's wrong" {
  expect "{Unpickable.no_places}" == "the list of places is empty"
  expect "{Unpickable.no_such_place(-1)}" == "there's no matrix at place -1"
  expect "{Unpickable.bad_certificate(2, :reducible_polynomial)}"
    == "for piece 2, the certificate proves nothing, since its polynomial isn't irreducible"
}
