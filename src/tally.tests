import ./samples { shears, small_catalogue, split_of, with_false_certificate }

fn four_pieces() -> Decomposition {
  open = Piece { action: samples.symmetric_group(:gf5, 3), verdict: :undecided }
  split_of([shears(1, 2), open, shears(2, 3), shears(1, 1)])
}

fn by_hand() -> Tally {
  one = Matrix.identity(:gf5, 2)
  Tally {
    matches: [
      Match { name: "2b", basis: one },
      none,
      Match { name: "2a", basis: Matrix.from_rows(:gf5, [[1, 0], [0, 2]]) },
      Match { name: "2a", basis: one },
    ],
    counts: [KindCount { name: "2a", count: 2 }, KindCount { name: "2b", count: 1 }],
    undecided: [UndecidedPiece { index: 1, dimension: 3 }],
  }
}

fn check_after(change: fn(edit Tally)) {
  var tally = by_hand() catch e { panic("{e}") }
  change(edit tally)
  tally.check(four_pieces(), small_catalogue())
}

fn check_with(index: Int, entry: Match?) {
  check_after(tally => { tally.matches[index] = entry })
}

test "a tally that was worked out by hand is accepted" {
  tally = by_hand()
  expect tally.check(four_pieces(), small_catalogue()) succeeds
  expect "{tally}" == "2a^2 + 2b + 3?" and not tally.is_complete()
}

test "a wrong name or change of basis is refused" {
  one = Matrix.identity(:gf5, 2)
  expect check_with(0, Match { name: each("1a", "2a"), basis: one }) fails :bad_basis(0)
  expect check_with(0, Match { name: "2c", basis: one }) fails :unknown_name(0)

  basis = each(one, one.scaled(0), Matrix.identity(:gf5, 1), Matrix.identity(:gf2, 2))
  expect check_with(2, Match { name: "2a", basis }) fails :bad_basis(2)
}

test "just the certified pieces have names" {
  expect check_with(3, none) fails :wrong_verdict(3)
  expect check_with(1, by_hand().matches[0]) fails :wrong_verdict(1)
  expect check_after(tally => tally.matches.truncate(3)) fails :wrong_total
  expect check_after(tally => tally.matches.push(none)) fails :wrong_total
}

test "the counts and the undecided pieces have to be exact" {
  absent = KindCount { name: "1a", count: 0 }
  expect check_after(tally => tally.counts.swap(0, 1)) fails :wrong_counts
  expect check_after(tally => tally.counts.insert(0, absent)) fails :wrong_counts
  expect check_after(tally => { tally.counts[0].count = 1 }) fails :wrong_counts
  expect check_after(tally => tally.undecided.clear()) fails :wrong_undecided
  expect check_after(tally => { tally.undecided[0].dimension = 2 }) fails :wrong_undecided
}

test "a tally can't rest on a false certificate, or on a kind that has two names" {
  var found = four_pieces(), known = small_catalogue()
  found.pieces[3] = with_false_certificate(found.pieces[3])
  expect by_hand().check(found, known) fails :refused(:bad_certificate(3, _))

  known.kinds[2].piece = with_false_certificate(known.kinds[2].piece)
  expect by_hand().check(four_pieces(), known) fails :refused(
    :bad_catalogue(:bad_certificate(2, _))
  )

  known = small_catalogue()
  known.kinds.push(Kind { ..known.kinds[1], name: "2c" })
  expect by_hand().check(four_pieces(), known) fails :refused(:bad_catalogue(:not_told_apart(1, 3)))
}
