// Combinations of a representation's matrices, and how they were made.
import random { Rng }
import ./field { Field }
import ./matrix { Matrix }
import ./representation { Representation }

// Turns a combination A into (A + left) * (A + right) + added. Each list has a weight for each
// generator, and then one for the identity.
pub data Step { left: List<u8>, right: List<u8>, added: List<u8> }

internal fn Step.fits(self, field: Field, generators: Size) -> Bool {
  are_weights(@left, field, generators)
    and are_weights(@right, field, generators)
    and are_weights(@added, field, generators)
}

fn are_weights(weights: [u8], field: Field, generators: Size) -> Bool {
  weights.size == generators + 1 and weights.all(weight => weight < field.order)
}

internal fn combination(action: Representation, steps: [Step]) -> Matrix {
  var element = Matrix.zero(action.field, action.dimension, action.dimension)
  for step in steps { element = step.apply(action, element) }
  element
}

// A step doubles the length of the words in the combination, for the price of one product.
internal fn Step.apply(self, action: Representation, take element: Matrix) -> Matrix {
  if element.is_zero() and @left.all(weight => weight == 0) {
    return plus_weighted(element, action, @added)
  }

  left = plus_weighted(copy element, action, @left)
  product = left.times(plus_weighted(element, action, @right))
  plus_weighted(product, action, @added)
}

fn plus_weighted(take sum: Matrix, action: Representation, weights: [u8]) -> Matrix {
  for index, generator in action.generators { sum.add_scaled(generator, weights[index]) }
  sum.add_to_diagonal(weights[action.generators.size])
  sum
}

internal fn random_step(action: Representation, edit rng: Rng) -> Step {
  left = random_weights(action, 0, edit rng)
  right = random_weights(action, 0, edit rng)
  Step { left, right, added: random_weights(action, 0, edit rng) }
}

// Returns a first step that takes no product, and uses every generator.
internal fn random_sum(action: Representation, edit rng: Rng) -> Step {
  zeros = List.filled(action.generators.size + 1, u8(0))
  Step { left: zeros, right: zeros, added: random_weights(action, 1, edit rng) }
}

fn random_weights(action: Representation, least: Int, edit rng: Rng) -> List<u8> {
  List.filled_by(action.generators.size + 1, _ => u8(least + rng.below(action.field.order - least)))
}

// Some steps, and the combination that they build.
internal type Word { pub readonly steps: List<Step>, pub readonly element: Matrix }

internal fn Word.new(action: Representation) -> Word {
  claim result.is_of(action)

  Word { steps: [], element: combination(action, []) }
}

internal fn Word.add(edit self, action: Representation, step: Step) {
  claim if (old self).is_of(action) { @is_of(action) }
  claim @steps == old @steps + [step]

  @element = step.apply(action, replace(edit @element, action.no_rows()))
  @steps.push(step)
}

// The claims are written in terms of these definitions, which never run.

internal spec fn Word.is_of(self, action: Representation) -> Bool {
  built(action, @steps) == @element
}

// Returns none if a step would panic or loop forever.
spec fn built(action: Representation, steps: [Step]) -> Matrix? {
  last = steps.last() else return first_element(action)
  next_element(action, last, try built(action, steps[..steps.size - 1]))
}

// To a proof, these two are none where their calls don't return.

fn first_element(action: Representation) -> Matrix? {
  Matrix.zero(action.field, action.dimension, action.dimension)
}

fn next_element(action: Representation, step: Step, element: Matrix) -> Matrix? {
  step.apply(action, element)
}

// A checker can take the steps that the search took, and gets the same combination.
internal proof fn can_be_rebuilt(word: Word, action: Representation) {
  require word.is_of(action)
  claim combination(action, word.steps) returns _
    and combination(action, word.steps) == word.element

  takes_steps(action, word.steps, word.steps.size)
}

proof fn takes_steps(action: Representation, steps: [Step], count: Int) {
  require 0 <= count <= steps.size, built(action, steps[..count]) is not none
  claim built(action, steps[..count]) == combination.given(action, steps).after(count).element

  if count > 0 {
    takes_steps(action, steps, count - 1)
    prove combination.given(action, steps).reaches(count)
  }
}
