// Whether two pieces are the same, and the check of that answer.
import ./algebra { Change, Ring }
import ./certificate { Gap }
import ./combination { Step }
import ./decomposition { Piece }
import ./isomorphism
import ./matrix { Matrix }
import ./representation { Representation }
import ./sameness { are_same, are_same_by, turns }
import ./traces { Trail, disagree, separate }

pub type Comparison =
  // For this T, `T * a * inverse(T)` is the second piece's matrix, for each a of the first.
  | same(Matrix)
  // Either the dimensions differ, or after one of these steps the combinations' traces do.
  | different(List<Step>)
  // One of the pieces is undecided.
  | undecided

// Why two pieces can't be compared.
pub type Incomparable =
  | different_fields
  | different_counts
  | bad_first_certificate(Gap)
  | bad_second_certificate(Gap)

Incomparable is Shown {
  fn text(self) -> Text {
    match self {
      :different_fields => "the pieces are over different fields"
      :different_counts => "the pieces have different counts of matrices"
      :bad_first_certificate(gap) => "for the first piece, {gap}"
      :bad_second_certificate(gap) => "for the second piece, {gap}"
    }
  }
}

// Why a comparison is wrong.
pub type ComparisonFlaw =
  | incomparable(Incomparable)
  | wrong_verdict
  | bad_basis
  | malformed_steps
  | not_told_apart

ComparisonFlaw is Shown {
  fn text(self) -> Text {
    match self {
      :incomparable(reason) => "{reason}"
      :wrong_verdict => "a comparison has to be undecided just when one of its pieces is"
      :bad_basis => "the change of basis doesn't turn the first piece into the second"
      :malformed_steps => "a step's weights don't fit the matrices"
      :not_told_apart => "the steps give both pieces the same traces"
    }
  }
}

// Returns only if this is the right answer for the two pieces, and its evidence shows that.
pub fn Comparison.check(self, first: Piece, second: Piece) fails ComparisonFlaw {
  claim if succeeds { are_comparable(first, second) and @is_true_of(first, second) }

  check_comparable(first, second) catch reason { fail :incomparable(reason) }
  @check_evidence(first, second)
}

fn check_comparable(first: Piece, second: Piece) fails Incomparable {
  claim succeeds == are_comparable(first, second)

  if first.action.field != second.action.field { fail :different_fields }
  if first.action.generators.size != second.action.generators.size { fail :different_counts }
  first.check_certificate() catch gap { fail :bad_first_certificate(gap) }
  second.check_certificate() catch gap { fail :bad_second_certificate(gap) }
}

fn Comparison.check_evidence(self, first: Piece, second: Piece) fails ComparisonFlaw {
  claim if succeeds { @is_true_of(first, second) }

  is_undecided = first.verdict is :undecided or second.verdict is :undecided
  if (self is :undecided) != is_undecided { fail :wrong_verdict }
  match self {
    :same(basis) => if not turns_into(basis, first.action, second.action) { fail :bad_basis }
    :different(steps) => {
      (field, count) = (first.action.field, first.action.generators.size)
      if not steps.all(step => step.fits(field, count)) { fail :malformed_steps }
      if not tell_apart(steps, first.action, second.action) { fail :not_told_apart }
    }
    :undecided => {}
  }
}

// Returns whether `basis * a * inverse(basis)` is the second's matrix, for each a of the first.
internal fn turns_into(basis: Matrix, first: Representation, second: Representation) -> Bool {
  require second.field == first.field, second.generators.size == first.generators.size
  claim if result { are_same_by(basis, first, second) }

  (field, size) = (first.field, first.dimension)
  if second.dimension != size or not basis.has_shape(field, size, size) { return false }
  inverse = basis.inverse() else return false

  // Reductions are only tested, so this doesn't take their word for it.
  if not multiply_to_one(basis, inverse) or not multiply_to_one(inverse, basis) { return false }

  spec ring = first.ring()
  spec change = Change { basis: ring.of(basis), inverse: ring.of(inverse) }
  for index, a in first.generators {
    invariant every done in 0..index {
      ring.changed(change, ring.of(first.generators[done])) == ring.of(second.generators[done])
    }

    if product(product(basis, a), inverse) != second.generators[index] { return false }
  }

  prove turns(change, first, second)
  true
}

fn multiply_to_one(left: Matrix, right: Matrix) -> Bool {
  spec ring = Ring { field: left.field, size: left.rows }

  claim if result { ring.times(ring.of(left), ring.of(right)) == ring.one() }

  one = Matrix.identity(left.field, left.rows)
  proof algebra.equal_by_entries(ring, ring.of(one), ring.one())
  product(left, right) == one
}

// This is `times` for square matrices, with its claim in the terms that sameness uses.
fn product(left: Matrix, right: Matrix) -> Matrix {
  spec ring = Ring { field: left.field, size: left.rows }

  require left.columns == left.rows, right.has_shape(left.field, left.rows, left.rows)
  claim ring.reads(result, ring.times(ring.of(left), ring.of(right)))

  found = left.times(right)
  proof algebra.product_is_read(ring, found, left, right)
  found
}

fn tell_apart(steps: [Step], first: Representation, second: Representation) -> Bool {
  claim if result { not are_same(first, second) }

  if first.dimension != second.dimension { return true }
  (one, other) = (Trail(first, steps).traces, Trail(second, steps).traces)
  proof traces.traces_tell_apart(first, one, second, other, steps)
  disagree(one, other)
}

// The result has passed each of `Comparison.check`'s tests.
pub fn compare(first: Piece, second: Piece) -> Comparison fails Incomparable {
  claim succeeds == are_comparable(first, second)
  claim if succeeds {
    result.is_true_of(first, second) and result.check(first, second) succeeds
  }

  check_comparable(first, second)
  found = propose(first, second)
  found.check_evidence(first, second) catch flaw { panic("the search has a bug: {flaw}") }
  found
}

fn propose(first: Piece, second: Piece) -> Comparison {
  :irreducible(certificate) = first.verdict else return :undecided
  if second.verdict is :undecided { return :undecided }
  if first.action.dimension != second.action.dimension { return :different([]) }
  if isomorphism.find(first.action, certificate, second.action) is some(basis) {
    return :same(basis)
  }

  var one = Trail(first.action, []), other = Trail(second.action, []), steps = List<Step>()
  separate(first.action, edit one, second.action, edit other, edit steps)
  :different(steps)
}

// The claims are written in terms of these definitions, which are never compiled.

pub spec fn are_comparable(first: Piece, second: Piece) -> Bool {
  first.action.field == second.action.field
    and first.action.generators.size == second.action.generators.size
    and first.is_sound()
    and second.is_sound()
}

pub spec fn Comparison.is_true_of(self, first: Piece, second: Piece) -> Bool {
  is_undecided = first.verdict is :undecided or second.verdict is :undecided
  match self {
    :same(basis) => not is_undecided and are_same_by(basis, first.action, second.action)
    :different(_) => not is_undecided and not are_same(first.action, second.action)
    :undecided => is_undecided
  }
}
