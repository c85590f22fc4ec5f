// The random search for one preserved subspace, or for a proof that there is none.
import random { Rng }
import ./certificate { Certificate, for_a_line, norton_test }
import ./eigenvectors
import ./field { Field }
import ./leads { Division, Growth, Leads, Source }
import ./matrix { Matrix }
import ./orbits { NullVectors }
import ./representation { Representation }
import ./tower { Tower }
import ./word { Word, random_step, random_sum }

// A subspace that's found is neither zero nor the whole space.
internal type Finding = subspace(Division) | proof(Certificate)

// Returns none if that many random combinations settle nothing.
internal fn search(
  action: Representation,
  take inherited: Leads,
  attempts: Size,
  edit rng: Rng,
) -> Finding? {
  if action.dimension == 1 { return :proof(for_a_line(action)) }

  // Eigenvectors only nibble at some representations, such as a cyclic group's.
  thin_cuts = inherited.thin_cuts
  wants_orbit = inherited.source is :orbit or action.dimension <= most_for_cheap_orbits
  plan = Plan {
    attempts,
    quick_attempts: if wants_orbit {
      0
    } else {
      min(quick_attempts_after(thin_cuts), attempts - 1)
    },
    starts_with_sums: inherited.source is :sum and action.dimension >= least_for_sums,
  }

  var finding = try (by_leads(action, inherited) else by_combinations(action, plan, edit rng))
  if edit finding is :subspace(division) {
    if 8 * division.span.dimension() < action.dimension {
      division.outside.thin_cuts = thin_cuts + 1
    }

    if 8 * division.span.free.size < action.dimension { division.inside.thin_cuts = thin_cuts + 1 }
  }

  finding
}

const most_for_cheap_orbits = 64

type Plan {
  attempts: Size,
  // The first few attempts may look for nothing but eigenvectors. The last never does.
  quick_attempts: Int,
  starts_with_sums: Bool,
}

table quick_attempts_after(thin_cuts: Size) -> Int {
  0    => 6
  1    => 2
  else => 0
}

// Below this dimension a product costs too little to do without, and it makes a better combination.
const least_for_sums = 150

fn by_leads(action: Representation, take leads: Leads) -> Finding? {
  var growth = Growth(leads)
  growth.grow(action)
  if growth.dimension() > 0 { :subspace(growth.division()) } else { none }
}

fn by_combinations(action: Representation, plan: Plan, edit rng: Rng) -> Finding? {
  var word = Word(action), wants_sum = plan.starts_with_sums, looks_random = plan.starts_with_sums
  for attempt in 0..plan.attempts {
    is_quick = attempt < plan.quick_attempts
    is_sum = wants_sum and is_quick
    if is_sum or attempt == 0 {
      word = Word(action).then(action, random_sum(action, edit rng))
    }

    if not is_sum {
      // In the smallest fields, short words have too few terms to look random.
      steps = if looks_random {
        2
      } else if action.field.order < 5 {
        4
      } else if is_quick {
        2
      } else {
        3
      }

      for _ in 0..max(steps - word.steps.size, 1) {
        word = word.then(action, random_step(action, edit rng))
      }
    }

    found = if not is_quick {
      orbits.from_orbit(word.element, edit rng)
    } else if attempt == 0 and action.field.order >= 5 {
      orbits.from_short_orbit(word.element, edit rng) else eigenvectors.find(word.element, edit rng)
    } else {
      eigenvectors.find(word.element, edit rng)
    }

    // The larger fields have enough sums that one with no eigenvalue can be swapped for another.
    wants_sum = is_sum and found is none and action.field.order >= 5
    var null_vectors = take found else continue
    if is_sum and null_vectors.leads.source is :word {
      looks_random = null_vectors.leads.rows.rows <= 3

      // With g + h, a huge null space only says that g / h has a small order.
      if 16 * null_vectors.leads.rows.rows > action.dimension { continue }
      if looks_random { null_vectors.leads.source = :sum }
    }

    uses_commutator = attempt >= attempts_before_commutators
    if follow(action, word, null_vectors, uses_commutator, edit rng) is some(finding) {
      return finding
    }
  }

  none
}

fn follow(
  action: Representation,
  word: Word,
  take found: NullVectors,
  uses_commutator: Bool,
  edit rng: Rng,
) -> Finding? {
  NullVectors { factor, leads } = take found
  vector = leads.rows.row_range(0, 1)
  match norton_test(action, word, factor.coefficients, vector) {
    :proof(certificate) => :proof(certificate)
    :subspace(span) => :subspace(enlarged(action, span, leads))
    :dual_subspace(span, covectors) => :subspace(annihilated(action, span, covectors, leads.source))
    :nothing if uses_commutator => {
      other = random_step(action, edit rng).apply(action, word.element)
      span = action.spin(commutator_seed(vector, word.element, other, factor.at(word.element)))
      if span.dimension() == 0 or span.is_everything() { return none }
      :subspace(Division.without_leads(span.subspace(), :orbit))
    }
    :nothing => none
  }
}

fn enlarged(action: Representation, take span: Tower, take leads: Leads) -> Division {
  are_from_orbit = leads.source is :orbit
  var growth = Growth.started(leads, span)
  growth.grow(action)
  if are_from_orbit and not growth.is_finished() {
    // Even a random vector spun to little, so any vectors will do.
    growth.add(Leads.one_by_one(Matrix.identity(action.field, action.dimension)))
    growth.grow(action)
  }

  growth.division()
}

// Grows a subspace that the transposes preserve, and divides the space by its annihilator.
fn annihilated(
  action: Representation,
  take span: Tower,
  take covectors: Matrix,
  source: Source,
) -> Division {
  has_more = covectors.rows > 1
  var growth = Growth.started(Leads.one_by_one(covectors), span)
  if has_more { growth.grow(action.transposed()) }
  Division.without_leads(growth.subspace().annihilator(), source)
}

// Commutators about double an attempt's cost, and few searches last long enough to need them.
const attempts_before_commutators = 6

// Where copies of one piece over a large field are twisted together, hardly any null vector lies in
// a preserved subspace. Ivanyos and Lux showed that its image under a commutator usually does, once
// that's projected back onto the space that powers of the singular matrix send to zero.
fn commutator_seed(
  vector: Matrix,
  element: Matrix,
  other: Matrix,
  take singular: Matrix,
) -> Matrix {
  var image = vector.times(other).times(element)
  image.add_scaled(vector.times(element).times(other), -1)

  for _ in 0..element.rows.bit_width() { singular = singular.times(singular) }
  var basis = singular.null_space(), projected = copy basis
  basis.append(singular.echelon_form())
  projected.append(Matrix.zero(basis.field, basis.rows - projected.rows, basis.columns))
  inverse = basis.inverse() else panic("a high power's null space and rows make up a basis")
  image.times(inverse).times(projected)
}
