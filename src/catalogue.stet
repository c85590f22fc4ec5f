// A list of named pieces, no two of which are the same, and the check of it.
import ./certificate { Gap }
import ./comparison { turns_into }
import ./decomposition { Decomposition, Piece }
import ./field { Field }
import ./isomorphism
import ./matrix { Matrix }
import ./tally { Match, Tally, counts_of, undecided_of }
import ./traces { Trail, disagree, separate }
import ./word { Step }

pub data Kind {
  name: Text,
  piece: Piece,
  // The piece's trace after each of the catalogue's first few steps. There are enough to disagree
  // with every other kind of this dimension, so the list may grow as the catalogue does.
  traces: List<u8>,
}

pub data Catalogue {
  field: Field,
  matrix_count: Size,
  // These are listed by dimension, and then in the order of naming.
  kinds: List<Kind>,
  // These build the combination whose traces tell the kinds apart.
  steps: List<Step>,
}

// Why a catalogue is wrong. Kinds are named by their indexes.
pub type CatalogueFlaw =
  | malformed_steps
  | misshapen_kind(Int)
  | out_of_order(Int)
  | wrong_name(Int)
  | bad_certificate(Int, Gap)
  | wrong_traces(Int)
  | not_told_apart(Int, Int)

CatalogueFlaw is Shown {
  fn text(self) -> Text {
    match self {
      :malformed_steps => "a step's weights don't fit the catalogue's matrices"
      :misshapen_kind(kind) =>
        "kind {kind} is undecided, or has the wrong field or count of matrices"
      :out_of_order(kind) => "kind {kind} is smaller than the one before it"
      :wrong_name(kind) => "kind {kind} doesn't have its dimension's next name"
      :bad_certificate(kind, gap) => "for kind {kind}, {gap}"
      :wrong_traces(kind) => "kind {kind}'s traces aren't those that the steps give"
      :not_told_apart(kind, other) => "kinds {kind} and {other} have no trace that differs"
    }
  }
}

// Why a split can't be added to a catalogue. Pieces are named by their indexes.
pub type Refusal =
  | wrong_field
  | wrong_count
  | empty_piece(Int)
  | bad_certificate(Int, Gap)
  | bad_catalogue(CatalogueFlaw)

Refusal is Shown {
  fn text(self) -> Text {
    match self {
      :wrong_field => "the split isn't over the catalogue's field"
      :wrong_count => "the split doesn't have the catalogue's count of matrices"
      :empty_piece(piece) => "piece {piece} is empty"
      :bad_certificate(piece, gap) => "for piece {piece}, {gap}"
      :bad_catalogue(flaw) => "in the catalogue, {flaw}"
    }
  }
}

pub fn Catalogue.new(field: Field, matrix_count: Size) -> Catalogue {
  Catalogue { field, matrix_count, kinds: [], steps: [] }
}

pub fn Catalogue.get(self, name: Str) -> read Kind? {
  @kinds.first_where(kind => kind.name == name)
}

fn Kind.dimension(self) -> Size { @piece.action.dimension }

// Names the split's certified pieces, and adds those of a new kind. A refusal changes nothing.
//
// The kinds' own certificates and traces are taken on trust, so `check` a catalogue that came from
// elsewhere first.
pub fn Catalogue.add(edit self, found: Decomposition) -> Tally fails Refusal {
  @check_addable(found)

  var matches = List<Match?>()
  for piece in found.pieces { matches.push(@enter(piece)) }
  Tally { counts: counts_of(matches, @kinds), undecided: undecided_of(found.pieces), matches }
}

// Traces rule out all the kinds but one at most, so a piece takes no more than one search.
fn Catalogue.enter(edit self, piece: Piece) -> Match? {
  :irreducible(certificate) = piece.verdict else return none
  action = piece.action
  var trail = Trail(action, [])
  for edit kind in @kinds {
    other = kind.piece.action
    if other.dimension != action.dimension { continue }
    if not trail.follows(action, @steps, kind.traces) { continue }

    if isomorphism.find(action, certificate, other) is some(basis) {
      if not turns_into(basis, action, other) { panic("the search has a bug: it found a bad T") }
      return Match { name: kind.name, basis }
    }

    var other_trail = Trail(other, @steps[..kind.traces.size])
    separate(action, edit trail, other, edit other_trail, edit @steps)
    kind.traces = other_trail.traces
  }

  name = name_for(action.dimension, @kinds.count(kind => kind.dimension() == action.dimension))
  place = @kinds.count(kind => kind.dimension() <= action.dimension)
  @kinds.insert(place, Kind { name, piece, traces: trail.traces })
  Match { name, basis: Matrix.identity(action.field, action.dimension) }
}

// Returns the name that follows this many earlier kinds of the dimension.
fn name_for(dimension: Size, earlier: Size) -> Text {
  var letters = "", rest = earlier + 1
  while rest > 0 {
    letters.insert(0, alphabet[(rest - 1) % 26..][..1])
    rest = (rest - 1) / 26
  }

  "{dimension}{letters}"
}

const alphabet = "abcdefghijklmnopqrstuvwxyz"

// Returns only if the names are right, each kind is irreducible, and no two kinds are the same.
pub fn Catalogue.check(self) fails CatalogueFlaw {
  @check_form()
  for index in 0..@kinds.size { @check_kind(index) }
}

// Checks the names, sizes and fields, which takes no arithmetic.
internal fn Catalogue.check_form(self) fails CatalogueFlaw {
  if not @steps.all(step => step.fits(@field, @matrix_count)) { fail :malformed_steps }

  var first_of_dimension = 0
  for index, kind in @kinds {
    action = kind.piece.action
    is_alike = action.field == @field and action.generators.size == @matrix_count
    if kind.piece.verdict is :undecided or not is_alike { fail :misshapen_kind(index) }
    if kind.traces.size > @steps.size { fail :wrong_traces(index) }

    previous = @kinds[first_of_dimension].dimension()
    if action.dimension < previous { fail :out_of_order(index) }
    if action.dimension > previous { first_of_dimension = index }
    if kind.name != name_for(action.dimension, index - first_of_dimension) {
      fail :wrong_name(index)
    }
  }
}

// Checks one kind's certificate and traces, once the catalogue has passed `check_form`.
internal fn Catalogue.check_kind(self, index: Int) fails CatalogueFlaw {
  kind = @kinds[index]
  kind.piece.check_certificate() catch gap { fail :bad_certificate(index, gap) }
  if kind.traces != Trail(kind.piece.action, @steps[..kind.traces.size]).traces {
    fail :wrong_traces(index)
  }

  for at, other in @kinds {
    is_rival = at != index and other.dimension() == kind.dimension()
    if is_rival and not disagree(kind.traces, other.traces) { fail :not_told_apart(index, at) }
  }
}

internal fn Catalogue.check_addable(self, found: Decomposition) fails Refusal {
  @check_form() catch flaw { fail :bad_catalogue(flaw) }

  // A split with no pieces still has a field.
  if found.basis.field != @field { fail :wrong_field }
  for index, piece in found.pieces {
    if piece.action.field != @field { fail :wrong_field }
    if piece.action.generators.size != @matrix_count { fail :wrong_count }
    if piece.action.dimension == 0 { fail :empty_piece(index) }
    piece.check_certificate() catch gap { fail :bad_certificate(index, gap) }
  }
}
