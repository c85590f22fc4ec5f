// The random search for one preserved subspace, or for a proof that there is none.
import random { Rng }
import ./attempts { Attempts }
import ./certificate { Certificate, for_a_line, norton_test }
import ./leads { Division, Growth, Leads, Source }
import ./matrix { Matrix }
import ./orbits { NullVectors }
import ./remedies { History }
import ./representation { Representation }
import ./tower { Tower }
import ./word { Word, random_step }

// A subspace that's found is neither zero nor the whole space.
internal type Finding = subspace(Division) | proof(Certificate)

// What a piece inherits from the cut that made it. The default is for one that no cut made.
internal data Hints { leads: Leads? = none, history: History = History {} }

// Returns none if that many random combinations settle nothing.
internal fn search(
  action: Representation,
  take hints: Hints,
  most_attempts: Size,
  edit rng: Rng,
) -> Finding? {
  claim if result is some(:proof(certificate)) { certificate.is_accepted_for(action) }

  if action.dimension == 1 { return :proof(for_a_line(action)) }

  Hints { leads, history } = take hints
  if by_leads(action, leads, history.source) is some(division) { return :subspace(division) }

  var attempts = Attempts(action, history, most_attempts)
  for attempt in 0..most_attempts {
    found = attempts.next(action, edit rng) else continue
    uses_commutator = attempt >= attempts_before_commutators
    finding = follow(action, attempts.word, found, uses_commutator, edit rng)
    if finding is not none { return finding }
  }

  none
}

// Returns none only if the action is reducible. Each time that the attempts run out, it starts
// again with twice as many, so it's never stuck with a poor start or with words that are too short.
internal fn certify(action: Representation, first_attempts: Size = 100) -> Certificate? {
  claim if result is some(certificate) { certificate.is_accepted_for(action) }

  var rng = random.new(0), attempts = first_attempts
  loop {
    match search(action, Hints {}, attempts, edit rng) {
      some(:proof(certificate)) => return certificate
      some(:subspace(_)) => return none
      none => attempts *= 2
    }
  }
}

fn by_leads(action: Representation, take leads: Leads?, source: Source) -> Division? {
  var growth = Growth(try leads)
  growth.grow(action)
  if growth.dimension() > 0 { growth.division(source) } else { none }
}

fn follow(
  action: Representation,
  word: Word,
  take found: NullVectors,
  uses_commutator: Bool,
  edit rng: Rng,
) -> Finding? {
  proved require word.is_of(action)
  claim if result is some(:proof(certificate)) { certificate.is_accepted_for(action) }

  NullVectors { factor, leads, source } = take found
  vector = leads.rows.row_range(0, 1)
  match norton_test(action, word, factor.coefficients, vector) {
    :proof(certificate) => :proof(certificate)
    :subspace(span) => :subspace(enlarged(action, span, leads, source, edit rng))
    :dual_subspace(span, covectors) => {
      division = annihilated(action, span, covectors, source)
      :subspace(leads.evener_cut(action, source, division.span.dimension(), edit rng) else division)
    }
    :nothing if uses_commutator => {
      other = random_step(action, edit rng).apply(action, word.element)
      span = action.spin(commutator_seed(vector, word.element, other, factor.at(word.element)))
      if span.dimension() == 0 or span.is_everything() { return none }
      :subspace(Division { span: span.subspace(), source: :orbit })
    }
    :nothing => none
  }
}

fn enlarged(
  action: Representation,
  take span: Tower,
  take leads: Leads,
  source: Source,
  edit rng: Rng,
) -> Division {
  var growth = Growth.started(leads, span)
  growth.grow(action)
  if growth.is_finished() {
    if growth.leads.evener_cut(action, source, growth.dimension(), edit rng) is some(cut) {
      return cut
    }
  } else if source is :orbit {
    // Even a random vector spun to little, so any vectors will do.
    growth.add(Leads.one_by_one(Matrix.identity(action.field, action.dimension)))
    growth.grow(action)
  }

  growth.division(source)
}

// Grows a subspace that the transposes preserve, and divides the space by its annihilator.
fn annihilated(
  action: Representation,
  take span: Tower,
  take covectors: Matrix,
  source: Source,
) -> Division {
  has_more = covectors.rows > 1
  var growth = Growth.started(Leads.one_by_one(covectors), span)
  if has_more { growth.grow(action.transposed()) }
  Division { span: growth.subspace().annihilator(), source }
}

// Commutators about double an attempt's cost, and few searches last long enough to need them.
const attempts_before_commutators = 6

// Where copies of one piece over a large field are twisted together, hardly any null vector lies in
// a preserved subspace. Ivanyos and Lux showed that its image under a commutator usually does, once
// that's projected back onto the space that powers of the singular matrix send to zero.
fn commutator_seed(
  vector: Matrix,
  element: Matrix,
  other: Matrix,
  take singular: Matrix,
) -> Matrix {
  var image = vector.times(other).times(element)
  image.add_scaled(vector.times(element).times(other), -1)

  for _ in 0..element.rows.bit_width() { singular = singular.times(singular) }
  var basis = singular.null_space(), projected = copy basis
  basis.append(singular.echelon_form())
  projected.append(Matrix.zero(basis.field, basis.rows - projected.rows, basis.columns))
  inverse = basis.inverse() else panic("a high power's null space and rows make up a basis")
  image.times(inverse).times(projected)
}
