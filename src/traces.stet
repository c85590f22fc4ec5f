// Tells actions apart by traces, which are the sums of matrices' diagonals.
//
// A change of basis leaves the trace of every combination as it was, so one that differs proves
// that two actions do. And if an irreducible action differs from another of its dimension, then so
// does the trace of some product of their generators (Brauer and Nesbitt). The combinations that
// steps can build span all of those products, so some steps always show the difference.
import random
import ./matrix { Matrix }
import ./representation { Representation }
import ./word { Step, random_step }

// A combination that's built a step at a time, and its trace after each step.
internal type Trail { element: Matrix, pub readonly traces: List<u8> }

// Takes all of these steps.
internal fn Trail.new(action: Representation, steps: [Step]) -> Trail {
  element = Matrix.zero(action.field, action.dimension, action.dimension)
  var trail = Trail { element, traces: [] }
  while trail.traces.size < steps.size { trail.advance(action, steps) }
  trail
}

// Takes the next of the steps.
internal fn Trail.advance(edit self, action: Representation, steps: [Step]) {
  @element = steps[@traces.size].apply(action, replace(edit @element, action.no_rows()))
  @traces.push(trace_of(@element))
}

// Returns whether the trail starts with these traces. It only advances as far as it takes to tell.
internal fn Trail.follows(edit self, action: Representation, steps: [Step], traces: [u8]) -> Bool {
  for at, expected in traces {
    if at == @traces.size { @advance(action, steps) }
    if @traces[at] != expected { return false }
  }

  true
}

fn trace_of(matrix: Matrix) -> u8 {
  var total = 0
  for at in 0..matrix.rows { total += matrix.get(at, at) }
  matrix.field.reduce(total)
}

// Returns whether the lists differ in a place that both of them have.
internal fn disagree(first: [u8], second: [u8]) -> Bool {
  for at in 0..min(first.size, second.size) {
    if first[at] != second[at] { return true }
  }

  false
}

// Advances two actions' trails until they disagree, and adds steps if that takes more. The first
// action has to be irreducible, and the second a different one of its dimension.
internal fn separate(
  first: Representation,
  edit first_trail: Trail,
  second: Representation,
  edit second_trail: Trail,
  edit steps: List<Step>,
) {
  var rng = random.new(steps.size)
  while not disagree(first_trail.traces, second_trail.traces) {
    taken = min(first_trail.traces.size, second_trail.traces.size)
    if taken == steps.size { steps.push(random_step(first, edit rng)) }
    if taken == first_trail.traces.size { first_trail.advance(first, steps) }
    if taken == second_trail.traces.size { second_trail.advance(second, steps) }
  }
}
