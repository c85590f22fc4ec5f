// In one catalogue, two pieces share a name just when they're the same.
import json
import meataxe {
  Catalogue, Decomposition, Field, Options, Piece, Representation, Tally, compare, split,
}
import random
import /src/evidence
import /src/plain
import /src/plain_check
import /src/samples
import ./helpers { Sizes, Small, add_and_check, at_places, failure_of, names_in }
import ./triangle { catalogue_of_corners, regular_triangle, triangle }

// The names that pieces get.

test "names carry over from a triangle's corners to its regular representation" {
  var known = Catalogue.new(:gf5, 2)
  options = Options { seed: each(0..4) }
  corners = split(triangle(:gf5), options)
  var first = add_and_check(edit known, corners)
  expect "{first}" == "1a + 2a" and first.is_complete()
  expect "{add_and_check(edit known, split(regular_triangle(:gf5), options))}" == "1a + 1b + 2a^2"
  expect names_in(known) == ["1a", "1b", "2a"]
  expect known.get("1b")?.piece.action == samples.of_rows(:gf5, [[[4]], [[1]]])
  expect known.get("2b") is none
  expect first.check(corners, known) succeeds

  // Calling the line 1b is refused, even if the counts agree.
  for edit entry in first.matches {
    if edit entry is some(matched) and matched.name == "1a" { matched.name = "1b" }
  }

  first.counts[0].name = "1b"
  expect first.check(corners, known) fails :bad_basis(_)
}

test "modulo 3, a triangle only has lines" {
  var known = Catalogue.new(:gf3, 2)
  options = Options { seed: each(0..4) }
  expect "{add_and_check(edit known, split(triangle(:gf3), options))}" == "1a^2 + 1b"
  expect "{add_and_check(edit known, split(regular_triangle(:gf3), options))}" == "1a^3 + 1b^3"
}

test "the quaternion group's plane keeps its name with i and j exchanged, and squares to lines" {
  var known = Catalogue.new(:gf3, 2)
  plane = samples.of_rows(:gf3, [[[0, 1], [-1, 0]], [[1, 1], [1, -1]]])
  expect "{add_and_check(edit known, split(plane))}" == "2a"
  expect "{add_and_check(edit known, split(samples.tensor(plane, plane)))}" == "1a + 1b + 1c + 1d"
  expect "{add_and_check(edit known, split(at_places(plane, [1, 0])))}" == "2a"
}

test "any Int is a seed, and gives the same names" {
  var known = catalogue_of_corners()
  found = split(triangle(:gf5), Options { seed: each(Int.min_value(), -1, Int.max_value()) })
  expect "{add_and_check(edit known, found)}" == "1a + 2a"
}

test "a cycle of 511 points has more kinds of one dimension than there are letters" {
  letters = "a b c d e f g h i j k l m n o p q r s t u v w x y z".words().list()
  var expected: List<Text> = ["1a", "3a", "3b"]
  expected.append(letters.map(letter => "9{letter}"))
  expected.append(letters.map(letter => "9a{letter}"))
  expected.append(["9ba", "9bb", "9bc", "9bd"])

  var known = Catalogue.new(:gf2, 1)
  for seed in 0..2 {
    found = split(samples.cyclic_group(:gf2, 511), Options { seed })
    expect "{add_and_check(edit known, found)}" == expected.join(" + ")
    expect names_in(known) == expected
  }

  // Each trace costs a product. It takes six bits to tell so many kinds apart, and with one matrix
  // modulo 2, only about one step in three or four gives a new bit.
  expect known.kinds.sum(kind => kind.traces.size) <= 4 * 6 * known.kinds.size
}

test "an undecided piece is listed apart, and a split with no pieces is complete" {
  var known = Catalogue.new(:gf5, 2)
  unsplit = split(triangle(:gf5), Options { attempts: 0 })
  open = add_and_check(edit known, unsplit)
  expect "{open}" == "3?" and not open.is_complete()
  expect compare(unsplit.pieces[0], samples.shears(1, 1)) == :undecided

  nothing = add_and_check(edit known, split(samples.of_rows(:gf5, [[], []])))
  expect "{nothing}" == "0" and nothing.is_complete()
  expect known == Catalogue.new(:gf5, 2)
}

type PlainKind { name: Text, generators: List<plain.Rows> }

// Names a piece as the rules say, by solving for a T with every kind so far.
fn plain_name(edit kinds: List<PlainKind>, piece: Piece) -> Text {
  (generators, size) = (samples.rows_of(piece.action), piece.action.dimension)
  for kind in kinds {
    if plain.are_same(piece.action.field.order, generators, kind.generators) { return kind.name }
  }

  earlier = kinds.count(kind => kind.generators[0].size == size)
  name = "{size}{if earlier >= 26 { "a" } else { "" }}{Char(u8(97 + earlier % 26))}"
  kinds.push(PlainKind { name, generators })
  name
}

test "a catalogue agrees with a plain list of kinds" (
  field: Field,
  sizes: Sizes,
  count: Small,
  seed: Int,
) {
  var rng = random.new(seed), known = Catalogue.new(field, count), model = List<PlainKind>()
  wholes = [
    samples.layered(edit rng, field, sizes, count),
    samples.over_extension(edit rng, field, 2, 2, count),
  ]

  var history = List<(Decomposition, Tally)>()
  for _ in 0..6 {
    var matrices = copy wholes[rng.below(2)].generators
    if rng.below(2) == 0 { matrices = matrices.map(matrix => matrix.transposed()) }
    chosen = samples.disguised(edit rng, Representation.new(matrices))
    found =
      split(chosen, Options { seed: rng.below(1000), attempts: [0, 1, 100, 100][rng.below(4)] })
    counted = add_and_check(edit known, found)
    var names = List<Text>(), open = List<Text>()
    for index, piece in found.pieces {
      if piece.verdict is :undecided {
        open.push("{piece.action.dimension}?")
        expect counted.matches[index] is none
      } else {
        names.push(plain_name(edit model, piece))
        expect counted.matches[index]?.name == names.last()
      }
    }

    model.sort_by(kind => kind.generators[0].size)
    expect model == known.kinds.map(kind => {
      PlainKind { name: kind.name, generators: samples.rows_of(kind.piece.action) }
    })

    terms = model.filter(kind => names.has(kind.name)).map(kind => {
      Text("{kind.name}^{names.count(name => name == kind.name)}".trim_suffix("^1"))
    })

    expect "{counted}" == (terms + open).join(" + ") and counted.is_complete() == open.is_empty()
    history.push((found, counted))
  }

  for (found, counted) in history { expect counted.check(found, known) succeeds }
}

// Saving.

test "a catalogue and a tally can be saved as numbers, rebuilt, and added to" (
  field: Field,
  sizes: Sizes,
  seed: Int,
) {
  var rng = random.new(seed), known = Catalogue.new(field, 2)
  found = split(samples.layered(edit rng, field, sizes, 2), Options { attempts: 1 })
  counted = known.add(found)
  saved_tally = json.decode<plain_check.Tally>(json.encode(evidence.plain_tally(counted)))
  saved = json.decode<plain_check.Catalogue>(json.encode(evidence.plain_catalogue(known)))
  expect saved.is_true()
  expect saved_tally.is_true(found.pieces.map(piece => evidence.plain_piece(piece)), saved)

  var rebuilt = evidence.read_catalogue(saved)
  later = split(samples.layered(edit rng, field, sizes, 2))
  expect rebuilt.add(later) == known.add(later) and rebuilt == known
  expect evidence.read_tally(field, saved_tally).check(found, rebuilt) succeeds
}

// What's refused. See misfits.tests too.

test "a split that's refused leaves the catalogue as it was" {
  var known = Catalogue.new(:gf5, 2)
  for whole in [triangle(:gf5), regular_triangle(:gf5)] { _ = known.add(split(whole)) }
  before = copy known

  p = samples.shears(1, 1)
  forged = samples.with_false_certificate(samples.shears(1, 2))
  empty = Piece { action: samples.of_rows(:gf5, [[], []]), verdict: :undecided }
  expect known.add(split(triangle(:gf3))) fails :wrong_field
  expect known.add(split(samples.of_rows(:gf3, [[], []]))) fails :wrong_field
  expect known.add(samples.split_of([p, split(triangle(:gf3)).pieces[0]])) fails :wrong_field
  expect known.add(split(samples.of_rows(:gf5, [[[1]], [[2]], [[3]]]))) fails :wrong_count
  expect known.add(samples.split_of([p, forged])) fails :bad_certificate(1, :spins_to_less)
  expect known.add(samples.split_of([p, empty])) fails :empty_piece(1)
  expect known == before and names_in(known) == ["1a", "1b", "2a"]
}

test "a comparison and a catalogue each say that a field or a count of matrices is wrong" {
  var known = catalogue_of_corners()
  piece = split(triangle(:gf5)).pieces[each(0, 1)]

  modulo_3 = split(samples.of_rows(:gf3, [[[1]], [[1]]]))
  expect failure_of(() => compare(piece, modulo_3.pieces[0]))
    == "the pieces are over different fields"
  expect failure_of(() => known.add(modulo_3)) == "the split isn't over the catalogue's field"

  one_matrix = split(samples.of_rows(:gf5, [[[1]]]))
  expect failure_of(() => compare(piece, one_matrix.pieces[0]))
    == "the pieces have different counts of matrices"
  expect failure_of(() => known.add(one_matrix))
    == "the split doesn't have the catalogue's count of matrices"
}

test "a split of dimension 0 fits any count of matrices, but only its own field" {
  nothing = split(samples.of_rows(:gf5, [[]]))
  var known = Catalogue.new(:gf5, 3), modulo_7 = Catalogue.new(:gf7, 1)
  expect "{add_and_check(edit known, nothing)}" == "0"
  expect modulo_7.add(nothing) fails :wrong_field
}

test "a catalogue that has skipped a name refuses a split, and stays as it was" {
  var known = catalogue_of_corners()
  known.kinds[1].name = "2b"
  before = copy known
  expect failure_of(() => known.add(split(triangle(:gf5))))
    == "in the catalogue, kind 1 doesn't have its dimension's next name"
  expect known == before
}
