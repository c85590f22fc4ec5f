// A list of named pieces, no two of which are the same, and the check of it.
part proofs/kinds

import ./certificate { Gap }
import ./combination { Step }
import ./comparison { turns_into }
import ./decomposition { Decomposition, Misfit, Piece }
import ./field { Field }
import ./isomorphism
import ./matrix { Matrix }
import ./names { name_for, spelled }
import ./representation { Representation }
import ./sameness { are_same }
import ./tally { Match, Tally, counts_of, is_entry_of, undecided_of }
import ./traces { Trail, are_traces, differ, disagree, separate }

pub data Kind {
  name: Text,
  piece: Piece,
  // The piece's trace after each of the catalogue's first few steps. There are enough to disagree
  // with every other kind of this dimension, so the list may grow as the catalogue does.
  traces: List<u8>,
}

pub data Catalogue {
  field: Field,
  matrix_count: Size,
  // These are listed by dimension, and then in the order of naming.
  kinds: List<Kind>,
  // These build the combination whose traces tell the kinds apart.
  steps: List<Step>,
}

// Why a catalogue is wrong. Kinds are named by their indexes.
pub type CatalogueFlaw =
  | malformed_steps
  | misshapen_kind(Int)
  | out_of_order(Int)
  | wrong_name(Int)
  | bad_certificate(Int, Gap)
  | wrong_traces(Int)
  | not_told_apart(Int, Int)

CatalogueFlaw is Shown {
  fn text(self) -> Text {
    match self {
      :malformed_steps => "a step's weights don't fit the catalogue's matrices"
      :misshapen_kind(kind) =>
        "kind {kind} is undecided, or has the wrong field or count of matrices"
      :out_of_order(kind) => "kind {kind} is smaller than the one before it"
      :wrong_name(kind) => "kind {kind} doesn't have its dimension's next name"
      :bad_certificate(kind, gap) => "for kind {kind}, {gap}"
      :wrong_traces(kind) => "kind {kind}'s traces aren't those that the steps give"
      :not_told_apart(kind, other) => "kinds {kind} and {other} have no trace that differs"
    }
  }
}

// Why a split can't be added to a catalogue. Pieces are named by their indexes.
pub type Refusal =
  | wrong_field
  | wrong_count
  | empty_piece(Int)
  | bad_certificate(Int, Gap)
  | bad_catalogue(CatalogueFlaw)
  | misfit(Misfit)

Refusal is Shown {
  fn text(self) -> Text {
    match self {
      :wrong_field => "the split isn't over the catalogue's field"
      :wrong_count => "the split doesn't have the catalogue's count of matrices"
      :empty_piece(piece) => "piece {piece} is empty"
      :bad_certificate(piece, gap) => "for piece {piece}, {gap}"
      :bad_catalogue(flaw) => "in the catalogue, {flaw}"
      :misfit(reason) => "{reason}"
    }
  }
}

pub fn Catalogue.new(field: Field, matrix_count: Size) -> Catalogue {
  claim result.kinds.is_empty() and result.is_true()

  Catalogue { field, matrix_count, kinds: [], steps: [] }
}

pub fn Catalogue.get(self, name: Str) -> read Kind? {
  claim (result is not none) == any kind in @kinds { kind.name == name }
  claim if result is some(kind) { kind.name == name and @kinds.has(kind) }

  @kinds.first_where(kind => kind.name == name)
}

fn Kind.dimension(self) -> Size { @piece.action.dimension }

// Names the split's certified pieces, and adds those of a new kind. A refusal changes nothing.
//
// The kinds' own certificates and traces are taken on trust, so `check` a catalogue that came from
// elsewhere first.
pub fn Catalogue.add(edit self, found: Decomposition) -> Tally fails Refusal {
  claim succeeds == (old self).can_take(found)
  claim if succeeds { found.adds_up() }
  claim if fails { identical(self, old self) }
  claim @extends(old self)
  claim if succeeds and (old self).is_true() {
    @is_true() and result.is_true_of(found.pieces, self)
  }

  @check_addable(found)

  var matches = List<Match?>()
  for index, piece in found.pieces {
    invariant @extends(old self) and matches.size == index
    invariant every at in 0..index { is_entry_of(matches[at], found.pieces[at], @kinds) }

    matches.push(@enter(piece))
  }

  Tally { counts: counts_of(matches, @kinds), undecided: undecided_of(found.pieces), matches }
}

// Traces rule out all the kinds but one at most, so a piece takes no more than one search.
fn Catalogue.enter(edit self, piece: Piece) -> Match? {
  proved require @suits(piece), piece.is_sound()
  claim @extends(old self) and is_entry_of(result, piece, @kinds)
  claim if (old self).is_true() { @is_true() }

  :irreducible(certificate) = piece.verdict else return none
  action = piece.action
  var trail = Trail(action, [])
  for index in 0..@kinds.size {
    // If the piece turns out to be new, this is what tells it from every other kind.
    invariant every at in 0..index { @kinds[at].rules_out(action.dimension, trail.traces) }

    kind = @kinds[index]
    if kind.dimension() != action.dimension { continue }
    if not trail.follows(action, @steps, kind.traces) { continue }

    if isomorphism.find(action, certificate, kind.piece.action) is some(basis) {
      if not turns_into(basis, action, kind.piece.action) {
        panic("the search has a bug: it found a bad T")
      }

      return Match { name: kind.name, basis }
    }

    @tell_from(index, action, edit trail)
  }

  one = Matrix.identity(action.field, action.dimension)
  proof sameness.is_reflexive(action, one)
  Match { name: @insert(piece, trail.traces), basis: one }
}

// Lengthens a kind's traces and a different action's until they disagree.
fn Catalogue.tell_from(edit self, index: Int, action: Representation, edit trail: Trail) {
  proved require action.field == @field, action.generators.size == @matrix_count
  proved require trail.is_of(action, @steps)
  claim trail.is_of(action, @steps) and (old trail.traces).is_prefix_of(trail.traces)
  claim @is_retraced(old self, index) and differ(trail.traces, @kinds[index].traces)
  claim if (old self).is_true() { @is_true() }

  edit kind = @kinds[index]
  var own = Trail(kind.piece.action, @steps[..kind.traces.size])
  separate(action, edit trail, kind.piece.action, edit own, edit @steps)
  kind.traces = own.traces
  proof if (old self).is_true() { more_traces_keep_it_true(old self, self, index) }
}

// Adds a new kind, and returns its name.
fn Catalogue.insert(edit self, piece: Piece, traces: [u8]) -> Text {
  proved require @suits(piece), piece.is_sound(), piece.verdict is :irreducible(_)
  proved require are_traces(traces, piece.action, @steps)
  proved require every kind in @kinds { kind.rules_out(piece.action.dimension, traces) }
  claim @extends(old self) and @lists(result, piece)
  claim if (old self).is_true() { @is_true() }

  dimension = piece.action.dimension
  place = @kinds.find_where(kind => kind.dimension() > dimension) else @kinds.size
  name = name_for(dimension, @kinds[..place].count(kind => kind.dimension() == dimension))
  @kinds.insert(place, Kind { name, piece, traces })
  proof if (old self).is_true() { new_kind_keeps_it_true(old self, self, place) }
  name
}

// Returns only if the names are right, each kind is irreducible, and no two kinds are the same.
pub fn Catalogue.check(self) fails CatalogueFlaw {
  claim succeeds == @is_true()
  claim every one in 0..@kinds.size, other in 0..one {
    if succeeds {
      @kinds[one].name != @kinds[other].name
        and not are_same(@kinds[one].piece.action, @kinds[other].piece.action)
    }
  } by {
    names_differ(self, one, other)
    kinds_differ(self, one, other)
  }

  @check_well_formed()
  for index in 0..@kinds.size { @check_kind(index) }
}

// Checks the names, sizes and fields, which takes no arithmetic.
internal fn Catalogue.check_well_formed(self) fails CatalogueFlaw {
  claim succeeds == @is_well_formed()

  if not @steps.all(step => step.fits(@field, @matrix_count)) { fail :malformed_steps }

  var first_of_dimension = 0
  for index, kind in @kinds {
    invariant first_of_dimension <= max(index - 1, 0)
    invariant every at in 0..first_of_dimension {
      @kinds[at].dimension() < @kinds[first_of_dimension].dimension()
    }

    invariant every at in first_of_dimension..index {
      @kinds[at].dimension() == @kinds[first_of_dimension].dimension()
    }

    invariant every at in 0..index { @has_in_place(at) }

    action = kind.piece.action
    is_alike = action.field == @field and action.generators.size == @matrix_count
    if kind.piece.verdict is :undecided or not is_alike { fail :misshapen_kind(index) }
    if kind.traces.size > @steps.size { fail :wrong_traces(index) }

    previous = @kinds[first_of_dimension].dimension()
    if action.dimension < previous { fail :out_of_order(index) }
    if action.dimension > previous { first_of_dimension = index }
    prove count_of(@kinds[..first_of_dimension], action.dimension) == 0
    prove count_of(@kinds[first_of_dimension..index], action.dimension)
      == index - first_of_dimension
    if kind.name != name_for(action.dimension, index - first_of_dimension) {
      fail :wrong_name(index)
    }
  }
}

// Checks one kind's certificate and traces, once the catalogue has passed `check_well_formed`.
internal fn Catalogue.check_kind(self, index: Int) fails CatalogueFlaw {
  claim succeeds == @has_evidence_for(index)

  kind = @kinds[index]
  kind.piece.check_certificate() catch gap { fail :bad_certificate(index, gap) }
  if kind.traces != Trail(kind.piece.action, @steps[..kind.traces.size]).traces {
    fail :wrong_traces(index)
  }

  for at, other in @kinds {
    is_rival = at != index and other.dimension() == kind.dimension()
    if is_rival and not disagree(kind.traces, other.traces) { fail :not_told_apart(index, at) }
  }
}

internal fn Catalogue.check_addable(self, found: Decomposition) fails Refusal {
  claim succeeds == @can_take(found)

  @check_well_formed() catch flaw { fail :bad_catalogue(flaw) }

  for index, piece in found.pieces {
    if piece.action.field != @field { fail :wrong_field }
    if piece.action.generators.size != @matrix_count { fail :wrong_count }
    if piece.action.dimension == 0 { fail :empty_piece(index) }
    piece.check_certificate() catch gap { fail :bad_certificate(index, gap) }
  }

  found.check_adds_up() catch reason { fail :misfit(reason) }

  // A split with no pieces still has a field.
  if found.basis.field != @field { fail :wrong_field }
}

// The claims are written in terms of these definitions, which are never compiled.

pub spec fn Catalogue.is_true(self) -> Bool {
  @is_well_formed() and every index in 0..@kinds.size { @has_evidence_for(index) }
}

pub spec fn Catalogue.is_well_formed(self) -> Bool {
  (every step in @steps { step.fits(@field, @matrix_count) })
    and every index in 0..@kinds.size { @has_in_place(index) }
}

// Says that this kind has the right field, count and name, and isn't smaller than an earlier one.
spec fn Catalogue.has_in_place(self, index: Int) -> Bool {
  opaque

  kind = @kinds.get(index) else return false
  @suits(kind.piece)
    and kind.piece.verdict is :irreducible(_)
    and kind.traces.size <= @steps.size
    and kind.name == spelled(kind.dimension(), count_of(@kinds[..index], kind.dimension()))
    and every earlier in 0..index { @kinds[earlier].dimension() <= kind.dimension() }
}

spec fn count_of(kinds: [Kind], dimension: Int) -> Int {
  kinds.count(kind => kind.dimension() == dimension)
}

// Says that this kind's certificate and traces are true, and that no rival has those traces.
pub spec fn Catalogue.has_evidence_for(self, index: Int) -> Bool {
  opaque

  kind = @kinds.get(index) else return false
  kind.piece.is_sound()
    and are_traces(kind.traces, kind.piece.action, @steps)
    and every at, other in @kinds {
      at == index or other.rules_out(kind.dimension(), kind.traces)
    }
}

spec fn Kind.rules_out(self, dimension: Int, traces: [u8]) -> Bool {
  @dimension() != dimension or differ(traces, @traces)
}

// Says that every earlier kind still has its name and its piece.
pub spec fn Catalogue.extends(self, earlier: Catalogue) -> Bool {
  @field == earlier.field
    and @matrix_count == earlier.matrix_count
    and every kind in earlier.kinds { @lists(kind.name, kind.piece) }
}

spec fn Catalogue.lists(self, name: Str, piece: Piece) -> Bool {
  any kind in @kinds { kind.name == name and kind.piece == piece }
}

spec fn Catalogue.suits(self, piece: Piece) -> Bool {
  piece.action.field == @field and piece.action.generators.size == @matrix_count
}

pub spec fn Catalogue.can_take(self, found: Decomposition) -> Bool {
  @is_well_formed()
    and found.adds_up()
    and found.basis.field == @field
    and every piece in found.pieces {
      @suits(piece) and piece.action.dimension > 0 and piece.is_sound()
    }
}
