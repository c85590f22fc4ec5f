// Which of a catalogue's kinds a split's pieces are, and the check of that.
import ./catalogue { Catalogue, CatalogueFlaw, Kind, Refusal }
import ./comparison { turns_into }
import ./decomposition { Decomposition, Piece }
import ./matrix { Matrix }
import ./sameness { are_same, are_same_by }

// For each matrix a of the piece, `basis * a * inverse(basis)` is that of the kind with this name.
pub data Match { name: Text, basis: Matrix }

pub data KindCount { name: Text, count: Size }

// The index is the piece's in its split.
pub data UndecidedPiece { index: Size, dimension: Size }

pub data Tally {
  // There's one for each piece of the split, which is none if the piece is undecided.
  matches: List<Match?>,
  // The kinds that occur, in the catalogue's order.
  counts: List<KindCount>,
  undecided: List<UndecidedPiece>,
}

// Prints as `1a^2 + 11a + 11b + 30?`, or as `0` if there are no pieces.
Tally is Shown {
  fn text(self) -> Text {
    terms = @counts.map(kind => if kind.count == 1 {
      kind.name
    } else {
      "{kind.name}^{kind.count}"
    }) + @undecided.map(piece => "{piece.dimension}?")

    if terms.is_empty() { "0" } else { terms.join(" + ") }
  }
}

// Why a tally is wrong. Pieces are named by their indexes.
pub type TallyFlaw =
  | refused(Refusal)
  | wrong_total
  | wrong_verdict(Int)
  | unknown_name(Int)
  | bad_basis(Int)
  | wrong_counts
  | wrong_undecided

TallyFlaw is Shown {
  fn text(self) -> Text {
    match self {
      :refused(reason) => "{reason}"
      :wrong_total => "the tally doesn't have one entry for each piece"
      :wrong_verdict(piece) => "piece {piece} has to have a name just if it has a certificate"
      :unknown_name(piece) => "piece {piece}'s name isn't in the catalogue"
      :bad_basis(piece) => "piece {piece}'s change of basis doesn't turn it into its kind"
      :wrong_counts => "the counts aren't those of the pieces' names"
      :wrong_undecided => "the undecided pieces aren't the split's"
    }
  }
}

// Returns whether every piece has a name.
pub fn Tally.is_complete(self) -> Bool { @undecided.is_empty() }

// Returns only if this is the true tally of the split's pieces. Of the catalogue's certificates and
// traces, it only checks those of the kinds that it names.
pub fn Tally.check(self, found: Decomposition, known: Catalogue) fails TallyFlaw {
  claim if succeeds { known.can_take(found) and @is_true_of(found.pieces, known) }
  claim if succeeds { found.adds_up() }
  claim if succeeds { @is_complete() == found.is_complete() }

  known.check_addable(found) catch reason { fail :refused(reason) }
  if @matches.size != found.pieces.size { fail :wrong_total }
  for index, piece in found.pieces { check_match(@matches[index], piece, known, index) }
  if @counts != counts_of(@matches, known.kinds) { fail :wrong_counts }
  if @undecided != undecided_of(found.pieces) { fail :wrong_undecided }

  for index, kind in known.kinds {
    if times_named(kind, @matches) > 0 {
      known.check_kind(index) catch flaw { fail :refused(:bad_catalogue(flaw)) }
    }
  }
}

fn check_match(entry: Match?, piece: Piece, known: Catalogue, index: Int) fails TallyFlaw {
  claim if succeeds { is_entry_of(entry, piece, known.kinds) }

  if (entry is none) != (piece.verdict is :undecided) { fail :wrong_verdict(index) }
  matched = entry else return
  kind = known.get(matched.name) else fail :unknown_name(index)
  if not turns_into(matched.basis, piece.action, kind.piece.action) { fail :bad_basis(index) }
}

internal fn counts_of(matches: [Match?], kinds: [Kind]) -> List<KindCount> {
  kinds
    .map(kind => KindCount { name: kind.name, count: times_named(kind, matches) })
    .filter(kind => kind.count > 0)
}

fn times_named(kind: Kind, matches: [Match?]) -> Size {
  matches.count(entry => entry is some(matched) and matched.name == kind.name)
}

internal fn undecided_of(pieces: [Piece]) -> List<UndecidedPiece> {
  claim result.is_empty() == every piece in pieces { piece.verdict is :irreducible(_) }

  var undecided = List<UndecidedPiece>()
  for index, piece in pieces {
    if piece.verdict is :undecided {
      undecided.push(UndecidedPiece { index, dimension: piece.action.dimension })
    }
  }

  undecided
}

// The claims are written in terms of these definitions, which are never compiled.

// What `counts_of` and `undecided_of` list is only tested.
pub spec fn Tally.is_true_of(self, pieces: [Piece], known: Catalogue) -> Bool {
  @has_true_names(pieces, known)
    and @counts == counts_of(@matches, known.kinds)
    and @undecided == undecided_of(pieces)
}

pub spec fn Tally.has_true_names(self, pieces: [Piece], known: Catalogue) -> Bool {
  known.is_well_formed()
    and @matches.size == pieces.size
    and (every index in 0..pieces.size { is_entry_of(@matches[index], pieces[index], known.kinds) })
    and (every index in 0..known.kinds.size {
      times_named(known.kinds[index], @matches) == 0 or known.has_evidence_for(index)
    })
}

pub spec fn is_entry_of(entry: Match?, piece: Piece, kinds: [Kind]) -> Bool {
  opaque

  matched = entry else return piece.verdict is :undecided
  piece.verdict is :irreducible(_) and any kind in kinds {
    kind.name == matched.name and are_same_by(matched.basis, piece.action, kind.piece.action)
  }
}

pub proof fn names_stay_true(counted: Tally, pieces: [Piece], before: Catalogue, after: Catalogue) {
  require counted.has_true_names(pieces, before), after.extends(before), after.is_true()
  claim counted.has_true_names(pieces, after)
}

// If two tallies are true for one catalogue, two of their pieces share a name just when they're the
// same.
pub proof fn names_mean_sameness(
  known: Catalogue,
  first: Tally,
  first_pieces: [Piece],
  one: Int,
  second: Tally,
  second_pieces: [Piece],
  other: Int,
) {
  require first.has_true_names(first_pieces, known), 0 <= one < first_pieces.size
  require second.has_true_names(second_pieces, known), 0 <= other < second_pieces.size
  claim if first.matches[one] is some(a) and second.matches[other] is some(b) {
    (a.name == b.name) == are_same(first_pieces[one].action, second_pieces[other].action)
  }

  if first.matches[one] is some(a) and second.matches[other] is some(b) {
    (kinds, x, y) = (known.kinds, first_pieces[one].action, second_pieces[other].action)
    if kinds.find_where(kind => kind.name == a.name and are_same_by(a.basis, x, kind.piece.action))
          is some(i)
        and kinds.find_where(
          kind => kind.name == b.name and are_same_by(b.basis, y, kind.piece.action)
        ) is some(j) {
      (x_kind, y_kind) = (kinds[i].piece.action, kinds[j].piece.action)
      if i == j {
        // Both pieces are the same as one kind.
        sameness.is_symmetric(y, y_kind)
        sameness.is_transitive(x, x_kind, y)
      } else {
        prove times_named(kinds[i], first.matches) > 0 and times_named(kinds[j], second.matches) > 0
        catalogue.names_differ(known, max(i, j), min(i, j))
        catalogue.kinds_differ(known, i, j)

        // If the pieces were the same, their kinds would be too.
        sameness.is_symmetric(x, x_kind)
        sameness.is_transitive(x_kind, x, y)
        sameness.is_transitive(x_kind, y, y_kind)
      }
    }
  }
}
