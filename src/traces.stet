// Tells actions apart by traces, which are the sums of matrices' diagonals.
//
// A change of basis leaves the trace of every combination as it was, so one that differs proves
// that two actions do. And if an irreducible action differs from another of its dimension, then so
// does the trace of some product of their generators (Brauer and Nesbitt). The combinations that
// steps can build span all of those products, so some steps always show the difference.
import random
import ./algebra { Change, Ring }
import ./combination { Step, random_step, value_of }
import ./matrix { Matrix }
import ./representation { Representation }
import ./sameness { are_same, turns }

// A combination that's built a step at a time, and its trace after each step.
internal type Trail { element: Matrix, pub readonly traces: List<u8> }

// Takes all of these steps.
internal fn Trail.new(action: Representation, steps: [Step]) -> Trail {
  claim result.is_of(action, steps) and result.traces.size == steps.size

  element = Matrix.zero(action.field, action.dimension, action.dimension)
  var trail = Trail { element, traces: [] }
  proof algebra.equal_by_entries(
    action.ring(),
    action.ring().of(trail.element),
    action.ring().zero(),
  )
  while trail.traces.size < steps.size { trail.advance(action, steps) }

  trail
}

// Takes the next of the steps.
internal fn Trail.advance(edit self, action: Representation, steps: [Step]) {
  claim if (old self).is_of(action, steps) { @is_of(action, steps) }
  claim (old @traces).is_prefix_of(@traces) and @traces.size == old @traces.size + 1

  @element = steps[@traces.size].apply(action, replace(edit @element, action.no_rows()))
  @traces.push(trace_of(@element))
}

// Returns whether the trail starts with these traces. It only advances as far as it takes to tell.
internal fn Trail.follows(edit self, action: Representation, steps: [Step], traces: [u8]) -> Bool {
  claim if (old self).is_of(action, steps) { @is_of(action, steps) }
  claim (old @traces).is_prefix_of(@traces)
  claim result or differ(@traces, traces)

  for at, expected in traces {
    if at == @traces.size { @advance(action, steps) }
    if @traces[at] != expected { return false }
  }

  true
}

fn trace_of(matrix: Matrix) -> u8 {
  spec ring = Ring { field: matrix.field, size: matrix.rows }

  claim result == ring.trace(ring.of(matrix))

  var total = 0
  for at in 0..matrix.rows {
    invariant total == range_list(0, at).sum(place => ring.of(matrix).at(place, place))

    total += matrix.get(at, at)
  }

  matrix.field.reduce(total)
}

// Returns whether the lists differ in a place that both of them have.
internal fn disagree(first: [u8], second: [u8]) -> Bool {
  claim result == differ(first, second)

  for at in 0..min(first.size, second.size) {
    if first[at] != second[at] { return true }
  }

  false
}

// Advances two actions' trails until they disagree, and adds steps if that takes more. The first
// action has to be irreducible, and the second a different one of its dimension.
internal fn separate(
  first: Representation,
  edit first_trail: Trail,
  second: Representation,
  edit second_trail: Trail,
  edit steps: List<Step>,
) {
  claim if (old first_trail).is_of(first, old steps) { first_trail.is_of(first, steps) }
  claim if (old second_trail).is_of(second, old steps) { second_trail.is_of(second, steps) }
  claim differ(first_trail.traces, second_trail.traces)
  claim (old first_trail.traces).is_prefix_of(first_trail.traces)
  claim (old second_trail.traces).is_prefix_of(second_trail.traces)
  claim (old steps).is_prefix_of(steps)
  claim every step in steps[old steps.size..] { step.fits(first.field, first.generators.size) }

  var rng = random.new(steps.size)
  while not disagree(first_trail.traces, second_trail.traces) {
    invariant if (old first_trail).is_of(first, old steps) { first_trail.is_of(first, steps) }
    invariant if (old second_trail).is_of(second, old steps) { second_trail.is_of(second, steps) }

    taken = min(first_trail.traces.size, second_trail.traces.size)
    if taken == steps.size { steps.push(random_step(first, edit rng)) }
    if taken == first_trail.traces.size { first_trail.advance(first, steps) }
    if taken == second_trail.traces.size { second_trail.advance(second, steps) }
  }
}

// The claims are written in terms of these definitions, which are never compiled.

// Says that these are the action's traces after each of the first few steps.
pub spec fn are_traces(traces: [u8], action: Representation, steps: [Step]) -> Bool {
  traces.size <= steps.size and every at in 0..traces.size {
    traces[at] == action.ring().trace(value_of(action, steps[..at + 1]))
  }
}

pub spec fn differ(first: [u8], second: [u8]) -> Bool {
  any at in 0..min(first.size, second.size) { first[at] != second[at] }
}

internal spec fn Trail.is_of(self, action: Representation, steps: [Step]) -> Bool {
  are_traces(@traces, action, steps)
    and action.ring().of(@element) == value_of(action, steps[..@traces.size])
}

pub proof fn traces_tell_apart(
  first: Representation,
  first_traces: [u8],
  second: Representation,
  second_traces: [u8],
  steps: [Step],
) {
  require are_traces(first_traces, first, steps), are_traces(second_traces, second, steps)
  claim if differ(first_traces, second_traces) { not are_same(first, second) }

  prove every at in 0..min(first_traces.size, second_traces.size) {
    if are_same(first, second) { first_traces[at] == second_traces[at] }
  } by {
    same_means_same_trace(first, second, steps[..at + 1])
  }
}

proof fn same_means_same_trace(first: Representation, second: Representation, steps: [Step]) {
  spec is_equal =
    first.ring().trace(value_of(first, steps)) == second.ring().trace(value_of(second, steps))

  claim if are_same(first, second) { is_equal }

  prove every change: Change {
    if turns(change, first, second) { is_equal }
  } by {
    combination.change_keeps_value(change, first, second, steps)
    algebra.change_keeps_trace(first.ring(), change, value_of(first, steps))
  }
}
