// The random search for one preserved subspace, or for a proof that there is none.
//
// It first spins any leads that the piece has inherited. Then each attempt takes a combination and
// some null vectors (attempts.stet), and Norton's test makes those a proof, a subspace or nothing.
// What's done to keep a cut from being thin, and when, is listed in remedies.stet.
import random { Rng }
import ./attempts { Attempts }
import ./certificate { Certificate, for_a_line, norton_test }
import ./combination { Combination, random_step }
import ./leads { Division, Growth, Leads, Source }
import ./matrix { Matrix }
import ./orbits { NullVectors }
import ./polynomial { Polynomial }
import ./remedies { Draft, History }
import ./representation { Representation }

// A subspace that's found is neither zero nor the whole space.
internal type Finding = subspace(Division) | proof(Certificate)

// What a piece inherits from the cut that made it. The default is for one that no cut made.
internal data Hints { leads: Leads? = none, history: History = History {} }

// Returns none if that many random combinations settle nothing.
internal fn search(
  action: Representation,
  take hints: Hints,
  most_attempts: Size,
  edit rng: Rng,
) -> Finding? {
  claim if result is some(:proof(certificate)) { certificate.is_accepted_for(action) }

  if action.dimension == 1 { return :proof(for_a_line(action)) }

  Hints { leads, history } = take hints
  if by_leads(action, leads, history.source) is some(division) { return :subspace(division) }

  var attempts = Attempts(action, history, most_attempts)
  for attempt in 0..most_attempts {
    found = attempts.next(action, edit rng) else continue
    uses_commutator = attempt >= attempts_before_commutators
    finding = follow(action, attempts.combination, found, uses_commutator, edit rng)
    if finding is not none { return finding }
  }

  none
}

// Returns none only if the action is reducible. Each time that the attempts run out, it starts
// again with twice as many, so it's never stuck with a poor start or with combinations that are too
// short.
internal fn certify(action: Representation, first_attempts: Size = 100) -> Certificate? {
  claim if result is some(certificate) { certificate.is_accepted_for(action) }

  var rng = random.new(0), attempts = first_attempts
  loop {
    match search(action, Hints {}, attempts, edit rng) {
      some(:proof(certificate)) => return certificate
      some(:subspace(_)) => return none
      none => attempts *= 2
    }
  }
}

fn by_leads(action: Representation, take leads: Leads?, source: Source) -> Division? {
  var growth = Growth(try leads)
  growth.grow(action)
  if growth.dimension() > 0 { growth.division(source) } else { none }
}

// Runs Norton's test on the first null vector, and makes a cut of any subspace that it shows.
fn follow(
  action: Representation,
  combination: Combination,
  take found: NullVectors,
  uses_commutator: Bool,
  edit rng: Rng,
) -> Finding? {
  proved require combination.is_of(action)
  claim if result is some(:proof(certificate)) { certificate.is_accepted_for(action) }

  NullVectors { factor, leads, source } = take found
  vector = leads.rows.row_range(0, 1)
  draft = match norton_test(action, combination, factor.coefficients, vector) {
    :proof(certificate) => return :proof(certificate)
    :subspace(span) => Draft.from_vectors(action, span, leads)
    :dual_subspace(span, covectors) => Draft.from_covectors(action, span, covectors, leads)
    :nothing if uses_commutator =>
      return :subspace(try by_commutator(action, combination.element, factor, vector, edit rng))
    :nothing => return none
  }

  :subspace(draft.remedied(action, source, edit rng))
}

// Commutators about double an attempt's cost, and few searches last long enough to need them.
const attempts_before_commutators = 6

// The factor's value at the element sends the vector to zero.
fn by_commutator(
  action: Representation,
  element: Matrix,
  factor: Polynomial,
  vector: Matrix,
  edit rng: Rng,
) -> Division? {
  other = random_step(action, edit rng).apply(action, element)
  span = action.spin(commutator_seed(vector, element, other, factor.at(element)))
  if span.dimension() == 0 or span.is_everything() { return none }

  // The quick attempts are over before commutators start, so the factor came from an orbit.
  // Where a piece needed that much, its sides may as well go straight to orbits.
  Division { span: span.subspace(), source: :orbit }
}

// Where copies of one piece over a large field are twisted together, hardly any null vector lies in
// a preserved subspace. Ivanyos and Lux showed that its image under a commutator usually does, once
// that's projected back onto the space that powers of the singular matrix send to zero.
fn commutator_seed(
  vector: Matrix,
  element: Matrix,
  other: Matrix,
  take singular: Matrix,
) -> Matrix {
  var image = vector.times(other).times(element)
  image.add_scaled(vector.times(element).times(other), -1)

  for _ in 0..element.rows.bit_width() { singular = singular.times(singular) }
  var basis = singular.null_space(), projected = copy basis
  basis.append(singular.echelon_form())
  projected.append(Matrix.zero(basis.field, basis.rows - projected.rows, basis.columns))
  inverse = basis.inverse() else panic("a high power's null space and rows make up a basis")
  image.times(inverse).times(projected)
}
