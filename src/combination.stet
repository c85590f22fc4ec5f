// Combinations of a representation's matrices, and how they were made.
part proofs/combinations

import random { Rng }
import ./algebra { Change, Square }
import ./field { Field }
import ./matrix { Matrix }
import ./representation { Representation }
import ./sameness { turns }

// Turns a combination A into (A + left) * (A + right) + added. Each list has a weight for each
// generator, and then one for the identity.
pub data Step { left: List<u8>, right: List<u8>, added: List<u8> }

internal fn Step.fits(self, field: Field, generators: Size) -> Bool {
  are_weights(@left, field, generators)
    and are_weights(@right, field, generators)
    and are_weights(@added, field, generators)
}

fn are_weights(weights: [u8], field: Field, generators: Size) -> Bool {
  weights.size == generators + 1 and weights.all(weight => weight < field.order)
}

internal fn element_of(action: Representation, steps: [Step]) -> Matrix {
  var element = Matrix.zero(action.field, action.dimension, action.dimension)
  for step in steps { element = step.apply(action, element) }
  element
}

// A step doubles the length of the products in the combination, for the price of one product.
internal fn Step.apply(self, action: Representation, take element: Matrix) -> Matrix {
  spec ring = action.ring()

  claim ring.reads(result, @value_after(action, ring.of(old element)))

  if element.is_zero() and @left.all(weight => weight == 0) {
    proof {
      count = action.generators.size + 1
      algebra.equal_by_entries(ring, ring.of(element), ring.zero())
      no_weights_add_nothing(action, @left, count)
      algebra.zero_absorbs(ring, weighted(ring.zero(), action, @right, count))
    }

    return plus_weighted(element, action, @added)
  }

  left = plus_weighted(copy element, action, @left)
  right = plus_weighted(element, action, @right)
  product = left.times(right)
  proof algebra.product_is_read(ring, product, left, right)
  plus_weighted(product, action, @added)
}

fn plus_weighted(take sum: Matrix, action: Representation, weights: [u8]) -> Matrix {
  spec ring = action.ring()
  spec start = ring.of(old sum)

  require sum.has_shape(action.field, action.dimension, action.dimension)
  claim ring.reads(result, weighted(start, action, weights, action.generators.size + 1))

  for index, generator in action.generators {
    invariant ring.of(sum) == weighted(start, action, weights, index)

    sum.add_scaled(generator, weights[index])
    proof algebra.equal_by_entries(ring, ring.of(sum), weighted(start, action, weights, index + 1))
  }

  sum.add_to_diagonal(weights[action.generators.size])
  proof algebra.equal_by_entries(
    ring,
    ring.of(sum),
    weighted(start, action, weights, action.generators.size + 1),
  )
  sum
}

internal fn random_step(action: Representation, edit rng: Rng) -> Step {
  claim result.fits(action.field, action.generators.size)

  left = random_weights(action, 0, edit rng)
  right = random_weights(action, 0, edit rng)
  Step { left, right, added: random_weights(action, 0, edit rng) }
}

// Returns a first step that takes no product, and uses every generator.
internal fn random_sum(action: Representation, edit rng: Rng) -> Step {
  zeros = List.filled(action.generators.size + 1, u8(0))
  Step { left: zeros, right: zeros, added: random_weights(action, 1, edit rng) }
}

fn random_weights(action: Representation, least: Int, edit rng: Rng) -> List<u8> {
  List.filled_by(action.generators.size + 1, _ => u8(least + rng.below(action.field.order - least)))
}

// Some steps, and the combination that they build.
internal type Combination { pub readonly steps: List<Step>, pub readonly element: Matrix }

internal fn Combination.new(action: Representation) -> Combination {
  claim result.is_of(action)

  Combination { steps: [], element: element_of(action, []) }
}

internal fn Combination.add(edit self, action: Representation, step: Step) {
  claim if (old self).is_of(action) { @is_of(action) }
  claim @steps == old @steps + [step]

  @element = step.apply(action, replace(edit @element, action.no_rows()))
  @steps.push(step)
}

// The claims are written in terms of these definitions, which never run.

// Returns the combination that the steps build, by the schoolbook's arithmetic.
pub spec fn value_of(action: Representation, steps: [Step]) -> Square {
  claim action.ring().has(result)

  last = steps.last() else return action.ring().zero()
  last.value_after(action, value_of(action, steps[..steps.size - 1]))
}

internal spec fn Step.value_after(self, action: Representation, a: Square) -> Square {
  count = action.generators.size + 1
  (left, right) = (weighted(a, action, @left, count), weighted(a, action, @right, count))
  weighted(action.ring().times(left, right), action, @added, count)
}

// Adds the first `count` terms to the sum, each times its weight.
spec fn weighted(sum: Square, action: Representation, weights: [u8], count: Int) -> Square {
  decreases count

  if count <= 0 { return sum }
  earlier = weighted(sum, action, weights, count - 1)
  action.ring().plus(earlier, weights.get(count - 1) else 0, term(action, count - 1))
}

spec fn term(action: Representation, index: Int) -> Square {
  if action.generators.get(index) is some(generator) {
    action.ring().of(generator)
  } else {
    action.ring().one()
  }
}

internal spec fn Combination.is_of(self, action: Representation) -> Bool {
  built(action, @steps) == @element
}

// Returns none if a step would panic or loop forever.
spec fn built(action: Representation, steps: [Step]) -> Matrix? {
  last = steps.last() else return first_element(action)
  next_element(action, last, try built(action, steps[..steps.size - 1]))
}

// To a proof, these two are none where their calls don't return.

fn first_element(action: Representation) -> Matrix? {
  Matrix.zero(action.field, action.dimension, action.dimension)
}

fn next_element(action: Representation, step: Step, element: Matrix) -> Matrix? {
  step.apply(action, element)
}

// A checker can take the steps that the search took, and gets the same combination.
internal proof fn can_be_rebuilt(combination: Combination, action: Representation) {
  require combination.is_of(action)
  claim element_of(action, combination.steps) returns _
    and element_of(action, combination.steps) == combination.element

  takes_steps(action, combination.steps, combination.steps.size)
}

proof fn takes_steps(action: Representation, steps: [Step], count: Int) {
  require 0 <= count <= steps.size, built(action, steps[..count]) is not none
  claim built(action, steps[..count]) == element_of.given(action, steps).after(count).element

  if count > 0 {
    takes_steps(action, steps, count - 1)
    prove element_of.given(action, steps).reaches(count)
  }
}
