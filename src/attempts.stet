// Chooses each of a search's combinations, and how to look for its null vectors. It goes from cheap
// ways that usually work to costly ones that always do.
import random { Rng }
import ./eigenvectors
import ./leads { Leads }
import ./orbits { NullVectors }
import ./remedies { History }
import ./representation { Representation }
import ./word { Word, random_step, random_sum }

internal type Attempts {
  // The latest combination.
  pub readonly word: Word,
  made: Size = 0,
  // The first few attempts may look for nothing but eigenvectors.
  quick: Int,
  // Whether to try a plain sum of the generators next, which takes no product.
  wants_sum: Bool,
  // Whether sums have behaved like random matrices, so that short words will do.
  looks_random: Bool,
  // Whether to use a factor's whole null space as the leads, in place of an orbit's.
  wants_null_space: Bool,
}

const most_for_cheap_orbits = 64

// Below this dimension a product costs too little to do without, and it makes a better combination.
const least_for_sums = 150

// The last of the `total` attempts is never a quick one.
internal fn Attempts.new(action: Representation, history: History, total: Size) -> Attempts {
  claim result.word.is_of(action)

  are_orbits_cheap = action.dimension <= most_for_cheap_orbits
  quick = if are_orbits_cheap { 0 } else { min(history.quick_attempts(), total - 1) }
  wants_sum = history.source is :sum and action.dimension >= least_for_sums and quick > 0
  wants_null_space = history.is_turn_of_null_space()
  Attempts { word: Word(action), quick, wants_sum, looks_random: wants_sum, wants_null_space }
}

// Moves on to another combination. Returns none if it has no null vectors that are worth spinning.
internal fn Attempts.next(edit self, action: Representation, edit rng: Rng) -> NullVectors? {
  claim if (old self).word.is_of(action) { @word.is_of(action) }

  (is_first, is_quick) = (@made == 0, @made < @quick)
  (is_sum, is_small_field) = (@wants_sum and is_quick, action.field.order < 5)
  @made += 1

  if is_sum and not is_first { @word = Word(action) }
  if is_sum or is_first { @word.add(action, random_sum(action, edit rng)) }
  if not is_sum {
    for _ in 0..max(fewest_steps(@looks_random, is_small_field, is_quick) - @word.steps.size, 1) {
      @word.add(action, random_step(action, edit rng))
    }
  }

  if not is_quick {
    found = orbits.from_orbit(@word.element, edit rng)
    if not @wants_null_space { return found }
    null_space = found.factor.at(@word.element).null_space()
    return NullVectors { factor: found.factor, leads: Leads.one_by_one(null_space), source: :word }
  }

  // In a larger field, each eigenvalue only reaches a few kinds of piece.
  @wants_sum = false
  if is_first
      and not is_small_field
      and orbits.from_short_orbit(@word.element, edit rng) is some(found) {
    return found
  }

  var found = eigenvectors.find(@word.element, edit rng) else {
    // The larger fields have enough sums that one with no eigenvalue can be swapped for another.
    @wants_sum = is_sum and not is_small_field
    return none
  }

  if not is_sum { return found }
  @looks_random = found.leads.rows.rows <= 3
  if @looks_random { found.source = :sum }

  // For g + h, a huge null space only says that g / h has a small order.
  if 16 * found.leads.rows.rows > action.dimension { none } else { found }
}

// In a group, a short word has too few terms to look random, above all in a small field.
table fewest_steps(looks_random: Bool, is_small_field: Bool, is_quick: Bool) -> Int {
  true  | _     | _     => 2
  false | true  | _     => 4
  false | false | true  => 2
  false | false | false => 3
}
