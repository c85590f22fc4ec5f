// Lemmas about the combinations that steps build.
part of combination

proof fn no_weights_add_nothing(action: Representation, weights: [u8], count: Int) {
  require every weight in weights { weight == 0 }
  claim weighted(action.ring().zero(), action, weights, count) == action.ring().zero()

  if count > 0 { no_weights_add_nothing(action, weights, count - 1) }
}

proof fn change_keeps_weighted(
  change: Change,
  first: Representation,
  second: Representation,
  sum: Square,
  weights: [u8],
  count: Int,
) {
  spec ring = first.ring()

  require turns(change, first, second)

  claim ring.changed(change, weighted(sum, first, weights, count))
    == weighted(ring.changed(change, sum), second, weights, count)

  if count > 0 {
    change_keeps_weighted(change, first, second, sum, weights, count - 1)
    algebra.one_changes_nothing(ring, change.basis)
    earlier = weighted(sum, first, weights, count - 1)
    algebra.change_keeps_sums(
      ring,
      change,
      earlier,
      weights.get(count - 1) else 0,
      term(first, count - 1),
    )
  }
}

internal proof fn change_keeps_value(
  change: Change,
  first: Representation,
  second: Representation,
  steps: [Step],
) {
  spec ring = first.ring()

  require turns(change, first, second)

  claim ring.changed(change, value_of(first, steps)) == value_of(second, steps)

  if steps.last() is some(step) {
    change_keeps_value(change, first, second, steps[..steps.size - 1])
    (a, count) = (value_of(first, steps[..steps.size - 1]), first.generators.size + 1)
    (left, right) = (weighted(a, first, step.left, count), weighted(a, first, step.right, count))
    change_keeps_weighted(change, first, second, a, step.left, count)
    change_keeps_weighted(change, first, second, a, step.right, count)
    algebra.change_keeps_products(ring, change, left, right)
    change_keeps_weighted(change, first, second, ring.times(left, right), step.added, count)
  } else {
    algebra.zero_absorbs(ring, change.basis)
    algebra.zero_absorbs(ring, change.inverse)
  }
}
