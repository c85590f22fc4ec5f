// What the search does about thin cuts.
//
// A cut costs about the same however little comes off, so with many pieces it pays to cut near the
// middle. A cut is *thin* if one side has less than an eighth of the space.
//
// Three remedies make a cut more even while it's being made:
// 1. Batches of leads are spun onto the subspace, by `Growth.grow`. Every cut gets this but a
//    commutator's, which has no leads. A cut by inherited leads gets nothing else.
// 2. The identity's rows become leads too, if an orbit's ran out while the subspace was thin.
// 3. Random groups of an orbit's leads are spun alone, if its cut is thin for any other reason.
//
// If the cut is thin anyway, two more change how its larger side is searched:
// 4. Eigenvectors get fewer attempts after one thin cut, and none after two in a row.
// 5. A whole null space takes the place of an orbit's leads after three, five, seven and so on.
//
// `Draft.remedied` chooses between the second and the third, and `History` decides the last two.
import random { Rng }
import ./leads { Division, Growth, Leads, Source, is_thin }
import ./matrix { Matrix }
import ./representation { Representation }
import ./subspace { Subspace }
import ./tower { Tower }

// A cut that has had its batches, and may still be thin.
pub type Draft =
  // What the leads have spun to.
  | of_vectors(Growth)
  // The annihilator of what some covectors have spun to, and the leads, which weren't used.
  | of_covectors(Subspace, Leads)

// `span` is what the first group of leads spins to.
pub fn Draft.from_vectors(action: Representation, take span: Tower, take leads: Leads) -> Draft {
  var growth = Growth.started(leads, span)
  growth.grow(action)
  :of_vectors(growth)
}

// `span` is what the first covector spins to, under the transposes.
pub fn Draft.from_covectors(
  action: Representation,
  take span: Tower,
  take covectors: Matrix,
  take leads: Leads,
) -> Draft {
  has_more = covectors.rows > 1
  var growth = Growth.started(Leads.one_by_one(covectors), span)
  if has_more { growth.grow(action.transposed()) }
  :of_covectors(growth.subspace().annihilator(), leads)
}

fn Draft.dimension(self) -> Size {
  match self {
    :of_vectors(growth) => growth.dimension()
    :of_covectors(span, _) => span.dimension()
  }
}

fn Draft.leads(self) -> read Leads {
  match self {
    :of_vectors(growth) => growth.leads
    :of_covectors(_, leads) => leads
  }
}

// Settles a cut whose leads came from this source.
pub fn Draft.remedied(
  take self,
  action: Representation,
  source: Source,
  edit rng: Rng,
) -> Division {
  if source is :orbit {
    if edit self is :of_vectors(growth) and not growth.is_finished() {
      grow_by_identity_rows(action, edit growth)
    } else if by_random_groups(action, @leads(), @dimension(), edit rng) is some(span) {
      return Division { span, source }
    }
  }

  match take self {
    :of_vectors(growth) => growth.division(source)
    :of_covectors(span, _) => Division { span, source }
  }
}

// An orbit starts from a random vector. If even that spun to little, any vectors will do.
fn grow_by_identity_rows(action: Representation, edit growth: Growth) {
  growth.add(Leads.one_by_one(Matrix.identity(action.field, action.dimension)))
  growth.grow(action)
}

// Returns none unless a cut of this dimension is thin, and a random group of an orbit's leads does
// better alone. In a chain of pieces, the first groups may all lie near its ends, but a random one
// seldom does. A spin costs much less than another orbit, and this stops at the first that's no
// help.
fn by_random_groups(
  action: Representation,
  leads: Leads,
  dimension: Size,
  edit rng: Rng,
) -> Subspace? {
  if action.dimension < least_for_random_groups { return none }

  var best: Tower? = none, side = min(dimension, action.dimension - dimension)
  while is_thin(side, action.dimension) {
    span = action.spin(leads.group_with(rng.below(leads.rows.rows)))
    smaller = min(span.dimension(), action.dimension - span.dimension())
    if smaller <= side { break }
    (best, side) = (span, smaller)
  }

  (try best).subspace()
}

// In a smaller space, a few thin cuts cost less than looking for better ones.
const least_for_random_groups = 64

// What the cuts on the way to a piece say about how to search it. The default is for no cuts.
pub data History {
  // What the last cut called for, which its sides are likely to as well.
  source: Source = :sum,
  // How many of the last cuts in a row took off only a thin side.
  thin_cuts: Size = 0,
}

// Returns the history of the side that's left once a cut has taken off the other.
pub fn History.after_cut(self, source: Source, taken_off: Size, whole: Size) -> History {
  History { source, thin_cuts: if is_thin(taken_off, whole) { @thin_cuts + 1 } else { 0 } }
}

// Returns how many attempts may look for eigenvectors before the search turns to orbits.
// Eigenvectors only nibble at some representations, such as a cyclic group's.
pub fn History.quick_attempts(self) -> Int {
  if @source is :orbit { return 0 }
  match @thin_cuts {
    0 => 6
    1 => 2
    else => 0
  }
}

// Orbits only nibble at others: they have one vector from all the copies of a piece, where a null
// space has every copy. So once orbits have made a thin cut too, the two take turns.
pub fn History.is_turn_of_null_space(self) -> Bool { @thin_cuts >= 3 and @thin_cuts % 2 == 1 }
