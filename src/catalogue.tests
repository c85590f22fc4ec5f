import ./samples { piece_of, shears, small_catalogue, with_false_certificate }

fn changed(change: fn(edit List<Kind>)) -> Catalogue {
  var known = small_catalogue()
  change(edit known.kinds)
  known
}

test "a catalogue that was worked out by hand is accepted, and so is an empty one" {
  known = small_catalogue()
  expect known.check() succeeds
  expect known.get("2b")?.piece == shears(1, 2)
  expect known.get(each("1b", "2", "")) is none
  expect Catalogue.new(:gf2, 3).check() succeeds
}

test "one piece under two names is refused, whatever traces are given for it" {
  r = shears(2, 3)
  expect changed(kinds => { kinds[2].piece = r }).check() fails :wrong_traces(2)

  traces: List<u8> = each([], [3])
  expect changed(kinds => { kinds[2] = Kind { name: "2b", piece: r, traces } })
    .check() fails :not_told_apart(1, 2)
}

test "a name that's repeated, skipped or out of order is refused" {
  name = each("2a", "2c", "3b", "2B", "02b", "")
  expect changed(kinds => { kinds[2].name = name }).check() fails :wrong_name(2)
  expect changed(kinds => kinds.swap(1, 2)).check() fails :wrong_name(1)
  expect changed(kinds => kinds.swap(0, 1)).check() fails :out_of_order(1)
}

test "a kind needs a true certificate, and the catalogue's field and count" {
  forged = with_false_certificate(shears(1, 2))
  expect changed(kinds => { kinds[2].piece = forged }).check() fails :bad_certificate(
    2,
    :spins_to_less,
  )

  piece = each(
    Piece { action: samples.of_rows(:gf5, [[[1]], [[1]]]), verdict: :undecided },
    piece_of(samples.of_rows(:gf3, [[[1]], [[1]]])),
    piece_of(samples.of_rows(:gf5, [[[1]]])),
  )

  expect changed(kinds => { kinds[0].piece = piece }).check() fails :misshapen_kind(0)
}

test "steps that are missing or don't fit are refused" {
  expect Catalogue { ..small_catalogue(), steps: [] }.check() fails :wrong_traces(1)

  var known = small_catalogue()
  known.steps[0].added = each([0, 0], [0, 0, 5])
  expect known.check() fails :malformed_steps
}
