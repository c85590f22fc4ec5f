// Lemmas about a catalogue's kinds, and about the two ways in which it grows.
part of catalogue

internal proof fn names_differ(known: Catalogue, one: Int, other: Int) {
  require known.is_well_formed(), 0 <= other < one < known.kinds.size
  claim known.kinds[one].name != known.kinds[other].name

  kinds = known.kinds
  (size, other_size) = (kinds[one].dimension(), kinds[other].dimension())
  prove count_of(kinds[..other], other_size)
    < count_of(kinds[..other + 1], other_size)
    <= count_of(kinds[..one], other_size)
  names.names_are_unique(
    size,
    count_of(kinds[..one], size),
    other_size,
    count_of(kinds[..other], other_size),
  )
}

internal proof fn kinds_differ(known: Catalogue, one: Int, other: Int) {
  require 0 <= one < known.kinds.size, 0 <= other < known.kinds.size, one != other
  require known.has_evidence_for(one), known.has_evidence_for(other)
  claim not are_same(known.kinds[one].piece.action, known.kinds[other].piece.action)

  (a, b) = (known.kinds[one], known.kinds[other])
  traces.traces_tell_apart(a.piece.action, a.traces, b.piece.action, b.traces, known.steps)
}

// Says that the only changes are more steps, and this kind's traces.
spec fn Catalogue.is_retraced(self, before: Catalogue, index: Int) -> Bool {
  @field == before.field
    and @matrix_count == before.matrix_count
    and before.steps.is_prefix_of(@steps)
    and @kinds.size == before.kinds.size
    and every at, kind in before.kinds {
      @kinds[at].name == kind.name
        and @kinds[at].piece == kind.piece
        and (at == index or @kinds[at].traces == kind.traces)
    }
}

proof fn more_traces_keep_it_true(before: Catalogue, after: Catalogue, index: Int) {
  require before.is_true(), after.is_retraced(before, index), 0 <= index < after.kinds.size
  require every step in after.steps { step.fits(after.field, after.matrix_count) }
  require before.kinds[index].traces.is_prefix_of(after.kinds[index].traces)
  require are_traces(after.kinds[index].traces, after.kinds[index].piece.action, after.steps)
  claim after.is_true()

  prove every at in 0..after.kinds.size { after.has_in_place(at) } by {
    prove before.has_in_place(at)
  }

  prove every at in 0..after.kinds.size { after.has_evidence_for(at) } by {
    kind = after.kinds[at]
    prove before.has_evidence_for(at)
    prove are_traces(kind.traces, kind.piece.action, after.steps)
    prove every other in 0..after.kinds.size {
      other == at or after.kinds[other].rules_out(kind.dimension(), kind.traces)
    } by {
      prove other == at or before.kinds[other].rules_out(kind.dimension(), before.kinds[at].traces)
    }
  }
}

proof fn new_kind_keeps_it_true(before: Catalogue, after: Catalogue, place: Int) {
  require before.is_true(), 0 <= place <= before.kinds.size, place < after.kinds.size

  spec added = after.kinds[place]

  require after.field == before.field,
    after.matrix_count == before.matrix_count,
    after.steps == before.steps
  require after.kinds == before.kinds[..place] + [added] + before.kinds[place..]
  require after.has_in_place(place), added.piece.is_sound()
  require place == before.kinds.size or before.kinds[place].dimension() > added.dimension()
  require are_traces(added.traces, added.piece.action, after.steps)
  require every kind in before.kinds { kind.rules_out(added.dimension(), added.traces) }

  claim after.is_true()

  prove every at in 0..place { after.has_in_place(at) and after.has_evidence_for(at) }

  prove every at in place + 1..after.kinds.size {
    after.has_in_place(at) and after.has_evidence_for(at)
  } by {
    dimension = after.kinds[at].dimension()
    prove before.has_in_place(at - 1) and before.has_evidence_for(at - 1)
    other_dimension_is_not_counted(
      before.kinds[..place],
      added,
      before.kinds[place..at - 1],
      dimension,
    )
  }
}

proof fn other_dimension_is_not_counted(front: [Kind], added: Kind, back: [Kind], dimension: Int) {
  require added.dimension() != dimension
  claim count_of(front + [added] + back, dimension) == count_of(front + back, dimension)
}
