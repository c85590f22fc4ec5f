// A split whose pieces don't add up to its basis is never picked, added or passed by a tally's
// check.
import meataxe { Catalogue, Matrix, Misfit, Refusal, Unpickable, pick, split }
import /src/samples
import ./helpers { add_and_check, failure_of }
import ./triangle { Slip, catalogue_of_corners, corners_with, triangle }

test "a split whose pieces don't add up to its basis is neither picked nor added" {
  (slip, reason) = each(
    (Slip.no_line, Misfit.basis_size(2)),
    (:two_planes, :basis_size(5)),
    (:no_pieces, :basis_size(0)),
    (:short_inverse, :inverse_size(3)),
    (:inverse_modulo_7, :inverse_field),
  )

  found = corners_with(slip)
  expect pick(found, [1, 0]) fails Unpickable.misfit(reason)

  before = each(catalogue_of_corners(), Catalogue.new(:gf5, 2))
  var known = copy before
  expect known.add(found) fails Refusal.misfit(reason)
  expect known == before
}

test "a tally that has lost the same piece as its split is refused" {
  var known = catalogue_of_corners()
  found = split(triangle(:gf5))
  var counted = add_and_check(edit known, found)
  counted.matches.retain(entry => entry?.name != "1a")
  counted.counts.retain(kind => kind.name != "1a")
  expect "{counted}" == "2a"
  expect counted.check(corners_with(:no_line), known) fails :refused(:misfit(:basis_size(2)))
}

test "with no pieces, the basis and its inverse have to be 0 by 0 over one field" {
  var found = split(samples.of_rows(:gf5, [[], []])), known = Catalogue.new(:gf5, 2)
  counted = add_and_check(edit known, pick(found, [1, 0]))
  other = each(Matrix.zero(:gf5, 0, 3), Matrix.zero(:gf5, 3, 0), Matrix.zero(:gf7, 0, 0))
  if each(false, true) { found.basis = other } else { found.inverse = other }
  expect pick(found, [1, 0]) fails :misfit(_)
  expect known.add(found) fails :misfit(_)
  expect counted.check(found, known) fails :refused(:misfit(_))
}

test "a basis of the right shape is left to the split's own check" {
  var found = split(triangle(:gf5)), known = Catalogue.new(:gf5, 2)
  found.basis = Matrix.zero(:gf5, 3, 3)
  expect "{add_and_check(edit known, pick(found, [0, 1]))}" == "1a + 2a"
  expect found.check(triangle(:gf5)) fails :bad_basis
}

test "a false certificate is blamed before a basis that doesn't fit" {
  var found = corners_with(:no_line), known = catalogue_of_corners()
  found.pieces[0] = samples.with_false_certificate(found.pieces[0])
  expect failure_of(() => known.add(found))
    == "for piece 0, the certificate proves nothing, since one of its vectors doesn't spin to the whole space"
}

test "a failure says what doesn't fit" {
  var found = split(triangle(:gf5)), known = Catalogue.new(:gf5, 2)
  (found.basis, found.inverse) = (Matrix.identity(:gf7, 3), Matrix.identity(:gf7, 3))
  expect known.add(found) fails :misfit(:basis_field(0))
  expect "{Refusal.misfit(:basis_field(0))}" == "the basis isn't over piece 0's field"
  expect "{Unpickable.misfit(:inverse_field)}" == "the inverse isn't over the basis's field"
  expect "{Misfit.basis_size(2)}" == "the basis isn't 2 by 2, which is what the pieces add up to"
  expect "{Misfit.inverse_size(3)}"
    == "the inverse isn't 3 by 3, which is what the pieces add up to"
}
