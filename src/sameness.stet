// What it means for two actions to be the same. It's for claims, and is never compiled.
import ./algebra { Change }
import ./matrix { Matrix }
import ./representation { Representation }

pub spec fn are_same(first: Representation, second: Representation) -> Bool {
  opaque

  any change: Change { turns(change, first, second) }
}

// Says that this matrix is a T that makes them the same.
pub spec fn are_same_by(basis: Matrix, first: Representation, second: Representation) -> Bool {
  opaque

  claim if result { are_same(first, second) }

  basis.has_shape(first.field, first.dimension, first.dimension) and any change: Change {
    change.basis == first.ring().of(basis) and turns(change, first, second)
  }
}

// Says that `T * a * inverse(T)` is b, for each a of the first and the b in its place.
pub spec fn turns(change: Change, first: Representation, second: Representation) -> Bool {
  opaque

  ring = first.ring()
  second.ring() == ring
    and second.generators.size == first.generators.size
    and ring.is_invertible(change)
    and every index in 0..first.generators.size {
      ring.changed(change, ring.of(first.generators[index])) == ring.of(second.generators[index])
    }
}

pub proof fn is_reflexive(action: Representation, one: Matrix) {
  require one.has_shape(action.field, action.dimension, action.dimension)
  require every row in 0..one.rows, column in 0..one.rows {
    one.entry(row, column) == Int(row == column)
  }

  claim are_same_by(one, action, action)

  ring = action.ring()
  algebra.equal_by_entries(ring, ring.of(one), ring.one())
  algebra.one_changes_nothing(ring, ring.one())
}

pub proof fn is_symmetric(first: Representation, second: Representation) {
  claim if are_same(first, second) { are_same(second, first) }

  ring = first.ring()
  prove every change: Change {
    if turns(change, first, second) { turns(change.undone(), second, first) }
  } by {
    prove every index in 0..first.generators.size {
      ring.changed(change.undone(), ring.of(second.generators[index]))
        == ring.of(first.generators[index])
    } by {
      algebra.change_is_undone(ring, change, ring.of(first.generators[index]))
    }
  }
}

pub proof fn is_transitive(first: Representation, second: Representation, third: Representation) {
  claim if are_same(first, second) and are_same(second, third) { are_same(first, third) }

  ring = first.ring()
  prove every one: Change, other: Change {
    if turns(one, first, second) and turns(other, second, third) {
      turns(ring.in_turn(one, other), first, third)
    }
  } by {
    algebra.combined_change_is_invertible(ring, one, other)
    prove every index in 0..first.generators.size {
      ring.changed(ring.in_turn(one, other), ring.of(first.generators[index]))
        == ring.of(third.generators[index])
    } by {
      algebra.changes_combine(ring, one, other, ring.of(first.generators[index]))
    }
  }
}
