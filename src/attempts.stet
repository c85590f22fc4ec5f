// Chooses each of a search's combinations, and how to look for its null vectors. It goes from cheap
// ways that usually work to costly ones that always do.
import random { Rng }
import ./combination { Combination, random_step, random_sum }
import ./eigenvectors
import ./field { Field }
import ./leads { Leads }
import ./matrix { Matrix }
import ./orbits { NullVectors }
import ./remedies { History }
import ./representation { Representation }

internal type Attempts {
  // The latest combination.
  pub readonly combination: Combination,
  made: Size = 0,
  // The first few attempts may look for nothing but eigenvectors.
  quick: Int,
  length: Length,
  // Whether to use a factor's whole null space as the leads, in place of an orbit's.
  wants_null_space: Bool,
}

// How much goes into the next combination.
type Length =
  // A plain sum of the generators, which takes no product. That's only for a quick attempt.
  | sum
  // A few steps, since sums have behaved like random matrices.
  | short
  | long

// The ways to look for null vectors. The first two are the quick ones.
type Method = short_orbit_or_eigenvectors | eigenvectors | orbit | whole_null_space

const most_for_cheap_orbits = 64

// Below this dimension a product costs too little to do without, and it makes a better combination.
const least_for_sums = 150

// The last of the `total` attempts is never a quick one.
internal fn Attempts.new(action: Representation, history: History, total: Size) -> Attempts {
  claim result.combination.is_of(action)

  are_orbits_cheap = action.dimension <= most_for_cheap_orbits
  quick = if are_orbits_cheap { 0 } else { min(history.quick_attempts(), total - 1) }
  wants_sum = history.source is :sum and action.dimension >= least_for_sums and quick > 0
  Attempts {
    combination: Combination(action),
    quick,
    length: if wants_sum { :sum } else { :long },
    wants_null_space: history.is_turn_of_null_space(),
  }
}

// Moves on to another combination. Returns none if it has no null vectors that are worth spinning.
internal fn Attempts.next(edit self, action: Representation, edit rng: Rng) -> NullVectors? {
  claim if (old self).combination.is_of(action) { @combination.is_of(action) }

  is_sum = @length is :sum and @is_quick()
  if is_sum { @draw_sum(action, edit rng) } else { @draw_steps(action, edit rng) }
  found = @method(action.field).null_vectors(@combination.element, edit rng)
  @made += 1
  if not is_sum { return found }

  @length = length_after_sum(found, action.field)
  from_sum(try found)
}

fn Attempts.is_quick(self) -> Bool { @made < @quick }

fn is_small(field: Field) -> Bool { field.order < 5 }

// Replaces the combination with a new sum.
fn Attempts.draw_sum(edit self, action: Representation, edit rng: Rng) {
  claim if (old self).combination.is_of(action) { @combination.is_of(action) }

  if @made > 0 { @combination = Combination(action) }
  @combination.add(action, random_sum(action, edit rng))
}

// Lengthens the combination, which starts as a sum, by at least a step.
fn Attempts.draw_steps(edit self, action: Representation, edit rng: Rng) {
  claim if (old self).combination.is_of(action) { @combination.is_of(action) }

  if @made == 0 { @draw_sum(action, edit rng) }
  fewest = fewest_steps(@length, is_small(action.field), @is_quick())
  for _ in 0..max(fewest - @combination.steps.size, 1) {
    @combination.add(action, random_step(action, edit rng))
  }
}

// In a group, a short combination has too few terms to look random, above all in a small field.
table fewest_steps(length: Length, is_small_field: Bool, is_quick: Bool) -> Int {
  :sum or :short | _     | _     => 2
  :long          | true  | _     => 4
  :long          | false | true  => 2
  :long          | false | false => 3
}

fn Attempts.method(self, field: Field) -> Method {
  if not @is_quick() {
    return if @wants_null_space { :whole_null_space } else { :orbit }
  }

  // In a larger field, each eigenvalue only reaches a few kinds of piece.
  if @made == 0 and not is_small(field) { :short_orbit_or_eigenvectors } else { :eigenvectors }
}

fn Method.null_vectors(self, element: Matrix, edit rng: Rng) -> NullVectors? {
  match self {
    :short_orbit_or_eigenvectors =>
      orbits.from_short_orbit(element, edit rng) else eigenvectors.find(element, edit rng)
    :eigenvectors => eigenvectors.find(element, edit rng)
    :orbit => orbits.from_orbit(element, edit rng)
    :whole_null_space => {
      factor = orbits.from_orbit(element, edit rng).factor
      NullVectors {
        leads: Leads.one_by_one(factor.at(element).null_space()),
        factor,
        source: :product,
      }
    }
  }
}

// A random matrix seldom has more than a few eigenvectors.
fn looks_random(leads: Leads) -> Bool { leads.rows.rows <= 3 }

fn length_after_sum(outcome: NullVectors?, field: Field) -> Length {
  // The larger fields have enough sums that one with no eigenvalue can be swapped for another.
  found = outcome else return if is_small(field) { :short } else { :sum }
  if found.source is :orbit or looks_random(found.leads) { :short } else { :long }
}

// Returns a sum's null vectors, if they're worth spinning. If the sum looks random, they tell the
// sides of their cut to start with sums too.
fn from_sum(take found: NullVectors) -> NullVectors? {
  if found.source is :orbit { return found }
  if looks_random(found.leads) { found.source = :sum }

  // For g + h, a huge null space only says that g / h has a small order.
  vectors = found.leads.rows
  if 16 * vectors.rows > vectors.columns { none } else { found }
}
