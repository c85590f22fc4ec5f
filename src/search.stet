// The random search for one preserved subspace, or for a proof that there is none.
import random { Rng }
import ./attempts { Attempts }
import ./certificate { Certificate, for_a_line, norton_test }
import ./leads { Division, Growth, Leads, Source, no_leads }
import ./matrix { Matrix }
import ./orbits { NullVectors }
import ./representation { Representation }
import ./tower { Tower }
import ./word { Word, random_step, random_sum }

// A subspace that's found is neither zero nor the whole space.
internal type Finding = subspace(Division) | proof(Certificate)

// Returns none if that many random combinations settle nothing.
internal fn search(
  action: Representation,
  take inherited: Leads,
  most_attempts: Size,
  edit rng: Rng,
) -> Finding? {
  claim if result is some(:proof(certificate)) { certificate.is_accepted_for(action) }

  if action.dimension == 1 { return :proof(for_a_line(action)) }

  thin_cuts = inherited.thin_cuts
  var attempts = Attempts(action, inherited, most_attempts)
  if by_leads(action, inherited) is some(division) { return :subspace(division.after(thin_cuts)) }
  for attempt in 0..most_attempts {
    found = attempts.next(action, edit rng) else continue
    match follow(action, attempts.word, found, attempt >= attempts_before_commutators, edit rng) {
      some(:proof(certificate)) => return :proof(certificate)
      some(:subspace(division)) => return :subspace(division.after(thin_cuts))
      none => {}
    }
  }

  none
}

// Returns none only if the action is reducible. Each time that the attempts run out, it starts
// again with twice as many, so it's never stuck with a poor start or with words that are too short.
internal fn certify(action: Representation, first_attempts: Size = 100) -> Certificate? {
  claim if result is some(certificate) { certificate.is_accepted_for(action) }

  var rng = random.new(0), attempts = first_attempts
  loop {
    match search(action, no_leads(action), attempts, edit rng) {
      some(:proof(certificate)) => return certificate
      some(:subspace(_)) => return none
      none => attempts *= 2
    }
  }
}

fn by_leads(action: Representation, take leads: Leads) -> Division? {
  var growth = Growth(leads)
  growth.grow(action)
  if growth.dimension() > 0 { growth.division() } else { none }
}

fn follow(
  action: Representation,
  word: Word,
  take found: NullVectors,
  uses_commutator: Bool,
  edit rng: Rng,
) -> Finding? {
  proved require word.is_of(action)
  claim if result is some(:proof(certificate)) { certificate.is_accepted_for(action) }

  NullVectors { factor, leads } = take found
  vector = leads.rows.row_range(0, 1)
  match norton_test(action, word, factor.coefficients, vector) {
    :proof(certificate) => :proof(certificate)
    :subspace(span) => :subspace(enlarged(action, span, leads, edit rng))
    :dual_subspace(span, covectors) => {
      division = annihilated(action, span, covectors, leads.source)
      :subspace(leads.evener_cut(action, division.span.dimension(), edit rng) else division)
    }
    :nothing if uses_commutator => {
      other = random_step(action, edit rng).apply(action, word.element)
      span = action.spin(commutator_seed(vector, word.element, other, factor.at(word.element)))
      if span.dimension() == 0 or span.is_everything() { return none }
      :subspace(Division.without_leads(span.subspace(), :orbit))
    }
    :nothing => none
  }
}

fn enlarged(
  action: Representation,
  take span: Tower,
  take leads: Leads,
  edit rng: Rng,
) -> Division {
  are_from_orbit = leads.source is :orbit
  var growth = Growth.started(leads, span)
  growth.grow(action)
  if growth.is_finished() {
    if growth.leads.evener_cut(action, growth.dimension(), edit rng) is some(cut) { return cut }
  } else if are_from_orbit {
    // Even a random vector spun to little, so any vectors will do.
    growth.add(Leads.one_by_one(Matrix.identity(action.field, action.dimension)))
    growth.grow(action)
  }

  growth.division()
}

// Grows a subspace that the transposes preserve, and divides the space by its annihilator.
fn annihilated(
  action: Representation,
  take span: Tower,
  take covectors: Matrix,
  source: Source,
) -> Division {
  has_more = covectors.rows > 1
  var growth = Growth.started(Leads.one_by_one(covectors), span)
  if has_more { growth.grow(action.transposed()) }
  Division.without_leads(growth.subspace().annihilator(), source)
}

// Commutators about double an attempt's cost, and few searches last long enough to need them.
const attempts_before_commutators = 6

// Where copies of one piece over a large field are twisted together, hardly any null vector lies in
// a preserved subspace. Ivanyos and Lux showed that its image under a commutator usually does, once
// that's projected back onto the space that powers of the singular matrix send to zero.
fn commutator_seed(
  vector: Matrix,
  element: Matrix,
  other: Matrix,
  take singular: Matrix,
) -> Matrix {
  var image = vector.times(other).times(element)
  image.add_scaled(vector.times(element).times(other), -1)

  for _ in 0..element.rows.bit_width() { singular = singular.times(singular) }
  var basis = singular.null_space(), projected = copy basis
  basis.append(singular.echelon_form())
  projected.append(Matrix.zero(basis.field, basis.rows - projected.rows, basis.columns))
  inverse = basis.inverse() else panic("a high power's null space and rows make up a basis")
  image.times(inverse).times(projected)
}
