// Tells actions apart by traces, which are the sums of matrices' diagonals.
//
// A change of basis leaves the trace of every combination as it was, so one that differs proves
// that two actions do. And if an irreducible action differs from another of its dimension, then so
// does the trace of some product of their generators (Brauer and Nesbitt). The combinations that
// steps can build span all of those products, so some steps always show the difference.
import random
import ./matrix { Matrix }
import ./representation { Representation }
import ./word { Step, random_step }

// A combination that's built a step at a time, and its trace after each step.
internal type Trail { element: Matrix, pub readonly traces: List<u8> }

internal fn Trail.new(action: Representation) -> Trail {
  Trail { element: Matrix.zero(action.field, action.dimension, action.dimension), traces: [] }
}

// Takes the next of the steps.
internal fn Trail.advance(edit self, action: Representation, steps: [Step]) {
  @element = steps[@traces.size].apply(action, replace(edit @element, action.no_rows()))
  @traces.push(trace_of(@element))
}

fn trace_of(matrix: Matrix) -> u8 {
  var total = 0
  for at in 0..matrix.rows { total += matrix.get(at, at) }
  matrix.field.reduce(total)
}

// Returns the trace after each step.
internal fn traces_of(action: Representation, steps: [Step]) -> List<u8> {
  var trail = Trail(action)
  while trail.traces.size < steps.size { trail.advance(action, steps) }
  trail.traces
}

// Returns whether the lists differ in a place that both of them have.
internal fn disagree(first: [u8], second: [u8]) -> Bool {
  for at in 0..min(first.size, second.size) {
    if first[at] != second[at] { return true }
  }

  false
}

// Returns both actions' traces as far as the first that differ, and adds steps if it takes more.
// One of the actions has to be irreducible, and the other a different one of its dimension.
internal fn separate(
  first: Representation,
  second: Representation,
  edit steps: List<Step>,
) -> (List<u8>, List<u8>) {
  var one = Trail(first), other = Trail(second), rng = random.new(steps.size)
  while not disagree(one.traces, other.traces) {
    if one.traces.size == steps.size { steps.push(random_step(first, edit rng)) }
    one.advance(first, steps)
    other.advance(second, steps)
  }

  (one.traces, other.traces)
}
