// The laws of matrices, as far as that a change of basis keeps sums, products and traces.
part of algebra

pub proof fn equal_by_entries(ring: Ring, a: Square, b: Square) {
  require ring.has(a), ring.has(b)
  require every row in 0..ring.size, column in 0..ring.size {
    a.at(row, column) == b.at(row, column)
  }

  claim a == b
}

pub proof fn product_is_read(ring: Ring, product: Matrix, left: Matrix, right: Matrix) {
  require left.has_shape(ring.field, ring.size, ring.size),
    right.has_shape(ring.field, ring.size, ring.size)
  require product.is_product(left, right)
  claim ring.of(product) == ring.times(ring.of(left), ring.of(right))

  (a, b) = (ring.of(left), ring.of(right))
  prove every row in 0..ring.size, column in 0..ring.size {
    left.products(right, row, column).sum() == ring.dot(a, b, row, column)
  } by {
    sum_same(
      range_list(0, ring.size),
      inner => left.entry(row, inner) * right.entry(inner, column),
      inner => a.at(row, inner) * b.at(inner, column),
    )
  }
}

proof fn terms_may_wrap(field: Field, count: Int, f: fn(Int) -> Int, g: fn(Int) -> Int) {
  require count >= 0, every at in 0..count { wrapped(field, f(at)) == wrapped(field, g(at)) }
  claim wrapped(field, range_list(0, count).sum(f)) == wrapped(field, range_list(0, count).sum(g))

  if count > 0 {
    terms_may_wrap(field, count - 1, f, g)
    earlier = range_list(0, count - 1)
    sums_agree(field, earlier.sum(f), earlier.sum(g), f(count - 1), g(count - 1))
  }
}

proof fn products_regroup(ring: Ring, a: Square, b: Square, c: Square) {
  claim ring.times(ring.times(a, b), c) == ring.times(a, ring.times(b, c))

  (left, right) = (ring.times(ring.times(a, b), c), ring.times(a, ring.times(b, c)))
  prove every row in 0..ring.size, column in 0..ring.size {
    left.at(row, column) == right.at(row, column)
  } by {
    entry_regroups(ring, a, b, c, row, column)
  }
}

proof fn entry_regroups(ring: Ring, a: Square, b: Square, c: Square, row: Int, column: Int) {
  require 0 <= row < ring.size, 0 <= column < ring.size
  claim wrapped(ring.field, ring.dot(ring.times(a, b), c, row, column))
    == wrapped(ring.field, ring.dot(a, ring.times(b, c), row, column))

  (field, places) = (ring.field, range_list(0, ring.size))
  (ab, bc) = (ring.times(a, b), ring.times(b, c))
  prove every j in 0..ring.size {
    wrapped(field, ab.at(row, j) * c.at(j, column))
        == wrapped(field, ring.dot(a, b, row, j) * c.at(j, column))
      and ring.dot(a, b, row, j) * c.at(j, column)
        == places.sum(i => a.at(row, i) * b.at(i, j) * c.at(j, column))
  } by {
    factor_may_wrap(field, 0, ring.dot(a, b, row, j), c.at(j, column))
    sum_scaled(
      places,
      c.at(j, column),
      i => a.at(row, i) * b.at(i, j),
      i => a.at(row, i) * b.at(i, j) * c.at(j, column),
    )
  }

  prove every i in 0..ring.size {
    wrapped(field, a.at(row, i) * bc.at(i, column))
        == wrapped(field, a.at(row, i) * ring.dot(b, c, i, column))
      and a.at(row, i) * ring.dot(b, c, i, column)
        == places.sum(j => a.at(row, i) * b.at(i, j) * c.at(j, column))
  } by {
    factor_may_wrap(field, 0, ring.dot(b, c, i, column), a.at(row, i))
    sum_scaled(
      places,
      a.at(row, i),
      j => b.at(i, j) * c.at(j, column),
      j => a.at(row, i) * b.at(i, j) * c.at(j, column),
    )
  }

  terms_may_wrap(
    field,
    ring.size,
    j => ab.at(row, j) * c.at(j, column),
    j => ring.dot(a, b, row, j) * c.at(j, column),
  )
  terms_may_wrap(
    field,
    ring.size,
    i => a.at(row, i) * bc.at(i, column),
    i => a.at(row, i) * ring.dot(b, c, i, column),
  )
  sum_by_rows_or_columns(
    places,
    places,
    (i, j) => a.at(row, i) * b.at(i, j) * c.at(j, column),
    i => a.at(row, i) * ring.dot(b, c, i, column),
    j => ring.dot(a, b, row, j) * c.at(j, column),
  )
}

proof fn only_term(count: Int, place: Int, f: fn(Int) -> Int) {
  require count >= 0, every at in 0..count { at == place or f(at) == 0 }
  claim range_list(0, count).sum(f) == if 0 <= place < count { f(place) } else { 0 }

  if count > 0 { only_term(count - 1, place, f) }
}

pub proof fn one_changes_nothing(ring: Ring, a: Square) {
  require ring.has(a)
  claim ring.times(ring.one(), a) == a and ring.times(a, ring.one()) == a

  one = ring.one()
  prove every row in 0..ring.size, column in 0..ring.size {
    ring.dot(one, a, row, column) == a.at(row, column)
      and ring.dot(a, one, row, column) == a.at(row, column)
  } by {
    only_term(ring.size, row, inner => one.at(row, inner) * a.at(inner, column))
    only_term(ring.size, column, inner => a.at(row, inner) * one.at(inner, column))
  }
}

// If each term is `f + factor * g` modulo the prime, then so is their sum.
proof fn terms_spread(
  field: Field,
  count: Int,
  factor: Int,
  whole: fn(Int) -> Int,
  f: fn(Int) -> Int,
  g: fn(Int) -> Int,
) {
  spec places = range_list(0, count)

  require count >= 0
  require every at in 0..count {
    wrapped(field, whole(at)) == wrapped(field, f(at) + factor * g(at))
  }

  claim wrapped(field, places.sum(whole))
    == wrapped(field, wrapped(field, places.sum(f)) + factor * wrapped(field, places.sum(g)))

  terms_may_wrap(field, count, whole, at => f(at) + factor * g(at))
  sum_scaled(places, factor, g, at => factor * g(at))
  prove places.sum(at => f(at) + factor * g(at)) == places.sum(f) + factor * places.sum(g)
  factor_may_wrap(field, wrapped(field, places.sum(f)), places.sum(g), factor)
  factor_may_wrap(field, factor * places.sum(g), places.sum(f), 1)
}

proof fn left_factor_spreads(ring: Ring, c: Square, a: Square, factor: Int, b: Square) {
  spec sum = ring.plus(a, factor, b)
  spec spread = ring.plus(ring.times(c, a), factor, ring.times(c, b))

  claim ring.times(c, sum) == spread

  prove every y in 0..ring.size, x in 0..ring.size {
    ring.times(c, sum).at(y, x) == spread.at(y, x)
  } by {
    prove every i in 0..ring.size {
      wrapped(ring.field, c.at(y, i) * sum.at(i, x))
        == wrapped(ring.field, c.at(y, i) * a.at(i, x) + factor * (c.at(y, i) * b.at(i, x)))
    } by {
      factor_may_wrap(ring.field, 0, a.at(i, x) + factor * b.at(i, x), c.at(y, i))
    }

    terms_spread(
      ring.field,
      ring.size,
      factor,
      i => c.at(y, i) * sum.at(i, x),
      i => c.at(y, i) * a.at(i, x),
      i => c.at(y, i) * b.at(i, x),
    )
  }
}

proof fn right_factor_spreads(ring: Ring, a: Square, factor: Int, b: Square, c: Square) {
  spec sum = ring.plus(a, factor, b)
  spec spread = ring.plus(ring.times(a, c), factor, ring.times(b, c))

  claim ring.times(sum, c) == spread

  prove every y in 0..ring.size, x in 0..ring.size {
    ring.times(sum, c).at(y, x) == spread.at(y, x)
  } by {
    prove every i in 0..ring.size {
      wrapped(ring.field, sum.at(y, i) * c.at(i, x))
        == wrapped(ring.field, a.at(y, i) * c.at(i, x) + factor * (b.at(y, i) * c.at(i, x)))
    } by {
      factor_may_wrap(ring.field, 0, a.at(y, i) + factor * b.at(y, i), c.at(i, x))
    }

    terms_spread(
      ring.field,
      ring.size,
      factor,
      i => sum.at(y, i) * c.at(i, x),
      i => a.at(y, i) * c.at(i, x),
      i => b.at(y, i) * c.at(i, x),
    )
  }
}

pub proof fn zero_absorbs(ring: Ring, a: Square) {
  claim ring.times(ring.zero(), a) == ring.zero() and ring.times(a, ring.zero()) == ring.zero()

  zero = ring.zero()
  prove every row in 0..ring.size, column in 0..ring.size {
    ring.dot(zero, a, row, column) == 0 and ring.dot(a, zero, row, column) == 0
  } by {
    only_term(ring.size, -1, inner => zero.at(row, inner) * a.at(inner, column))
  }
}

proof fn trace_ignores_order(ring: Ring, a: Square, b: Square) {
  claim ring.trace(ring.times(a, b)) == ring.trace(ring.times(b, a))

  (ab, ba, places) = (ring.times(a, b), ring.times(b, a), range_list(0, ring.size))
  terms_may_wrap(ring.field, ring.size, i => ab.at(i, i), i => ring.dot(a, b, i, i))
  terms_may_wrap(ring.field, ring.size, j => ba.at(j, j), j => ring.dot(b, a, j, j))

  sum_by_rows_or_columns(
    places,
    places,
    (i, j) => a.at(i, j) * b.at(j, i),
    i => ring.dot(a, b, i, i),
    j => ring.dot(b, a, j, j),
  )
}

pub proof fn change_keeps_sums(ring: Ring, change: Change, a: Square, factor: Int, b: Square) {
  claim ring.changed(change, ring.plus(a, factor, b))
    == ring.plus(ring.changed(change, a), factor, ring.changed(change, b))

  left_factor_spreads(ring, change.basis, a, factor, b)
  right_factor_spreads(
    ring,
    ring.times(change.basis, a),
    factor,
    ring.times(change.basis, b),
    change.inverse,
  )
}

pub proof fn change_keeps_products(ring: Ring, change: Change, a: Square, b: Square) {
  require ring.is_invertible(change)
  claim ring.changed(change, ring.times(a, b))
    == ring.times(ring.changed(change, a), ring.changed(change, b))

  (basis, inverse) = (change.basis, change.inverse)
  products_regroup(ring, ring.times(basis, a), inverse, basis)
  one_changes_nothing(ring, ring.times(basis, a))
  products_regroup(ring, ring.changed(change, a), ring.times(basis, b), inverse)
}

pub proof fn change_keeps_trace(ring: Ring, change: Change, a: Square) {
  require ring.is_invertible(change), ring.has(a)
  claim ring.trace(ring.changed(change, a)) == ring.trace(a)

  trace_ignores_order(ring, ring.times(change.basis, a), change.inverse)
  products_regroup(ring, change.inverse, change.basis, a)
  one_changes_nothing(ring, a)
}

pub spec fn Change.undone(self) -> Change { Change { basis: @inverse, inverse: @basis } }

pub spec fn Ring.in_turn(self, first: Change, second: Change) -> Change {
  Change {
    basis: @times(second.basis, first.basis),
    inverse: @times(first.inverse, second.inverse),
  }
}

pub proof fn changes_combine(ring: Ring, first: Change, second: Change, a: Square) {
  claim ring.changed(ring.in_turn(first, second), a) == ring.changed(second, ring.changed(first, a))

  products_regroup(
    ring,
    ring.times(second.basis, ring.times(first.basis, a)),
    first.inverse,
    second.inverse,
  )
}

pub proof fn change_is_undone(ring: Ring, change: Change, a: Square) {
  require ring.is_invertible(change), ring.has(a)
  claim ring.changed(change.undone(), ring.changed(change, a)) == a

  changes_combine(ring, change, change.undone(), a)
  one_changes_nothing(ring, a)
}

pub proof fn combined_change_is_invertible(ring: Ring, first: Change, second: Change) {
  require ring.is_invertible(first), ring.is_invertible(second)
  claim ring.is_invertible(ring.in_turn(first, second))

  products_regroup(ring, ring.times(second.basis, first.basis), first.inverse, second.inverse)
  products_regroup(ring, second.basis, first.basis, first.inverse)
  one_changes_nothing(ring, second.basis)
  products_regroup(ring, ring.times(first.inverse, second.inverse), second.basis, first.basis)
  products_regroup(ring, first.inverse, second.inverse, second.basis)
  one_changes_nothing(ring, first.inverse)
}
