// A list of named pieces, no two of which are the same, and the check of it.
import ./certificate { Gap }
import ./comparison { turns_into }
import ./decomposition { Decomposition, Piece }
import ./field { Field }
import ./isomorphism
import ./matrix { Matrix }
import ./names { name_for, spelled }
import ./sameness { are_same }
import ./tally { Match, Tally, counts_of, undecided_of }
import ./traces { Trail, are_traces, differ, disagree, separate }
import ./word { Step }

pub data Kind {
  name: Text,
  piece: Piece,
  // The piece's trace after each of the catalogue's first few steps. There are enough to disagree
  // with every other kind of this dimension, so the list may grow as the catalogue does.
  traces: List<u8>,
}

pub data Catalogue {
  field: Field,
  matrix_count: Size,
  // These are listed by dimension, and then in the order of naming.
  kinds: List<Kind>,
  // These build the combination whose traces tell the kinds apart.
  steps: List<Step>,
}

// Why a catalogue is wrong. Kinds are named by their indexes.
pub type CatalogueFlaw =
  | malformed_steps
  | misshapen_kind(Int)
  | out_of_order(Int)
  | wrong_name(Int)
  | bad_certificate(Int, Gap)
  | wrong_traces(Int)
  | not_told_apart(Int, Int)

CatalogueFlaw is Shown {
  fn text(self) -> Text {
    match self {
      :malformed_steps => "a step's weights don't fit the catalogue's matrices"
      :misshapen_kind(kind) =>
        "kind {kind} is undecided, or has the wrong field or count of matrices"
      :out_of_order(kind) => "kind {kind} is smaller than the one before it"
      :wrong_name(kind) => "kind {kind} doesn't have its dimension's next name"
      :bad_certificate(kind, gap) => "for kind {kind}, {gap}"
      :wrong_traces(kind) => "kind {kind}'s traces aren't those that the steps give"
      :not_told_apart(kind, other) => "kinds {kind} and {other} have no trace that differs"
    }
  }
}

// Why a split can't be added to a catalogue. Pieces are named by their indexes.
pub type Refusal =
  | wrong_field
  | wrong_count
  | empty_piece(Int)
  | bad_certificate(Int, Gap)
  | bad_catalogue(CatalogueFlaw)

Refusal is Shown {
  fn text(self) -> Text {
    match self {
      :wrong_field => "the split isn't over the catalogue's field"
      :wrong_count => "the split doesn't have the catalogue's count of matrices"
      :empty_piece(piece) => "piece {piece} is empty"
      :bad_certificate(piece, gap) => "for piece {piece}, {gap}"
      :bad_catalogue(flaw) => "in the catalogue, {flaw}"
    }
  }
}

pub fn Catalogue.new(field: Field, matrix_count: Size) -> Catalogue {
  claim result.kinds.is_empty() and result.is_true()

  Catalogue { field, matrix_count, kinds: [], steps: [] }
}

pub fn Catalogue.get(self, name: Str) -> read Kind? {
  claim (result is not none) == any kind in @kinds { kind.name == name }
  claim if result is some(kind) { kind.name == name and @kinds.has(kind) }

  @kinds.first_where(kind => kind.name == name)
}

fn Kind.dimension(self) -> Size { @piece.action.dimension }

// Names the split's certified pieces, and adds those of a new kind. A refusal changes nothing.
//
// The kinds' own certificates and traces are taken on trust, so `check` a catalogue that came from
// elsewhere first.
pub fn Catalogue.add(edit self, found: Decomposition) -> Tally fails Refusal {
  @check_addable(found)

  var matches = List<Match?>()
  for piece in found.pieces { matches.push(@enter(piece)) }
  Tally { counts: counts_of(matches, @kinds), undecided: undecided_of(found.pieces), matches }
}

// Traces rule out all the kinds but one at most, so a piece takes no more than one search.
fn Catalogue.enter(edit self, piece: Piece) -> Match? {
  :irreducible(certificate) = piece.verdict else return none
  action = piece.action
  var trail = Trail(action, [])
  for edit kind in @kinds {
    other = kind.piece.action
    if other.dimension != action.dimension { continue }
    if not trail.follows(action, @steps, kind.traces) { continue }

    if isomorphism.find(action, certificate, other) is some(basis) {
      if not turns_into(basis, action, other) { panic("the search has a bug: it found a bad T") }
      return Match { name: kind.name, basis }
    }

    var other_trail = Trail(other, @steps[..kind.traces.size])
    separate(action, edit trail, other, edit other_trail, edit @steps)
    kind.traces = other_trail.traces
  }

  name = name_for(action.dimension, @kinds.count(kind => kind.dimension() == action.dimension))
  place = @kinds.count(kind => kind.dimension() <= action.dimension)
  @kinds.insert(place, Kind { name, piece, traces: trail.traces })
  Match { name, basis: Matrix.identity(action.field, action.dimension) }
}

// Returns only if the names are right, each kind is irreducible, and no two kinds are the same.
pub fn Catalogue.check(self) fails CatalogueFlaw {
  claim succeeds == @is_true()
  claim every one in 0..@kinds.size, other in 0..one {
    if succeeds {
      @kinds[one].name != @kinds[other].name
        and not are_same(@kinds[one].piece.action, @kinds[other].piece.action)
    }
  } by {
    names_differ(self, one, other)
    kinds_differ(self, one, other)
  }

  @check_form()
  for index in 0..@kinds.size { @check_kind(index) }
}

// Checks the names, sizes and fields, which takes no arithmetic.
internal fn Catalogue.check_form(self) fails CatalogueFlaw {
  claim succeeds == @is_well_formed()

  if not @steps.all(step => step.fits(@field, @matrix_count)) { fail :malformed_steps }

  var first_of_dimension = 0
  for index, kind in @kinds {
    invariant first_of_dimension <= max(index - 1, 0)
    invariant every at in 0..first_of_dimension {
      @kinds[at].dimension() < @kinds[first_of_dimension].dimension()
    }

    invariant every at in first_of_dimension..index {
      @kinds[at].dimension() == @kinds[first_of_dimension].dimension()
    }

    invariant every at in 0..index { @has_in_place(at) }

    action = kind.piece.action
    is_alike = action.field == @field and action.generators.size == @matrix_count
    if kind.piece.verdict is :undecided or not is_alike { fail :misshapen_kind(index) }
    if kind.traces.size > @steps.size { fail :wrong_traces(index) }

    previous = @kinds[first_of_dimension].dimension()
    if action.dimension < previous { fail :out_of_order(index) }
    if action.dimension > previous { first_of_dimension = index }
    prove count_of(@kinds[..first_of_dimension], action.dimension) == 0
    prove count_of(@kinds[first_of_dimension..index], action.dimension)
      == index - first_of_dimension
    prove count_of(@kinds[..index], action.dimension) == index - first_of_dimension
    if kind.name != name_for(action.dimension, index - first_of_dimension) {
      fail :wrong_name(index)
    }
  }
}

// Checks one kind's certificate and traces, once the catalogue has passed `check_form`.
internal fn Catalogue.check_kind(self, index: Int) fails CatalogueFlaw {
  claim succeeds == @has_evidence_for(index)

  kind = @kinds[index]
  kind.piece.check_certificate() catch gap { fail :bad_certificate(index, gap) }
  if kind.traces != Trail(kind.piece.action, @steps[..kind.traces.size]).traces {
    fail :wrong_traces(index)
  }

  for at, other in @kinds {
    is_rival = at != index and other.dimension() == kind.dimension()
    if is_rival and not disagree(kind.traces, other.traces) { fail :not_told_apart(index, at) }
  }
}

internal fn Catalogue.check_addable(self, found: Decomposition) fails Refusal {
  claim succeeds == @can_take(found)

  @check_form() catch flaw { fail :bad_catalogue(flaw) }

  // A split with no pieces still has a field.
  if found.basis.field != @field { fail :wrong_field }
  for index, piece in found.pieces {
    if piece.action.field != @field { fail :wrong_field }
    if piece.action.generators.size != @matrix_count { fail :wrong_count }
    if piece.action.dimension == 0 { fail :empty_piece(index) }
    piece.check_certificate() catch gap { fail :bad_certificate(index, gap) }
  }
}

// The claims are written in terms of these definitions, which are never compiled.

pub spec fn Catalogue.is_true(self) -> Bool {
  @is_well_formed() and every index in 0..@kinds.size { @has_evidence_for(index) }
}

pub spec fn Catalogue.is_well_formed(self) -> Bool {
  (every step in @steps { step.fits(@field, @matrix_count) })
    and every index in 0..@kinds.size { @has_in_place(index) }
}

// Says that this kind has the right field, count and name, and isn't smaller than an earlier one.
spec fn Catalogue.has_in_place(self, index: Int) -> Bool {
  opaque

  kind = @kinds.get(index) else return false
  @suits(kind.piece)
    and kind.piece.verdict is :irreducible(_)
    and kind.traces.size <= @steps.size
    and kind.name == spelled(kind.dimension(), count_of(@kinds[..index], kind.dimension()))
    and every earlier in 0..index { @kinds[earlier].dimension() <= kind.dimension() }
}

spec fn count_of(kinds: [Kind], dimension: Int) -> Int {
  kinds.count(kind => kind.dimension() == dimension)
}

// Says that this kind's certificate and traces are true, and that no rival has those traces.
pub spec fn Catalogue.has_evidence_for(self, index: Int) -> Bool {
  opaque

  kind = @kinds.get(index) else return false
  kind.piece.is_sound()
    and are_traces(kind.traces, kind.piece.action, @steps)
    and every at, other in @kinds {
      at == index or other.dimension() != kind.dimension() or differ(kind.traces, other.traces)
    }
}

spec fn Catalogue.suits(self, piece: Piece) -> Bool {
  piece.action.field == @field and piece.action.generators.size == @matrix_count
}

pub spec fn Catalogue.can_take(self, found: Decomposition) -> Bool {
  @is_well_formed() and found.basis.field == @field and every piece in found.pieces {
    @suits(piece) and piece.action.dimension > 0 and piece.is_sound()
  }
}

internal proof fn names_differ(known: Catalogue, one: Int, other: Int) {
  require known.is_well_formed(), 0 <= other < one < known.kinds.size
  claim known.kinds[one].name != known.kinds[other].name

  kinds = known.kinds
  (size, other_size) = (kinds[one].dimension(), kinds[other].dimension())
  prove known.has_in_place(one) and known.has_in_place(other)
  prove count_of(kinds[..other], other_size)
    < count_of(kinds[..other + 1], other_size)
    <= count_of(kinds[..one], other_size)
  names.names_are_unique(
    size,
    count_of(kinds[..one], size),
    other_size,
    count_of(kinds[..other], other_size),
  )
}

internal proof fn kinds_differ(known: Catalogue, one: Int, other: Int) {
  require 0 <= one < known.kinds.size, 0 <= other < known.kinds.size, one != other
  require known.has_evidence_for(one), known.has_evidence_for(other)
  claim not are_same(known.kinds[one].piece.action, known.kinds[other].piece.action)

  (a, b) = (known.kinds[one], known.kinds[other])
  traces.traces_tell_apart(a.piece.action, a.traces, b.piece.action, b.traces, known.steps)
}
