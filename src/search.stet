// The random search for one preserved subspace, or for a proof that there is none.
import random { Rng }
import ./certificate { Certificate, for_a_line, norton_test }
import ./leads { Division, Growth, Leads }
import ./matrix { Matrix }
import ./orbits { NullVectors }
import ./representation { Representation }
import ./tower { Tower }
import ./word { Word, random_step, random_sum }

// A subspace that's found is neither zero nor the whole space.
internal type Finding = subspace(Division) | proof(Certificate)

// Returns none if that many random combinations settle nothing.
internal fn search(
  action: Representation,
  take inherited: Leads,
  attempts: Size,
  edit rng: Rng,
) -> Finding? {
  if action.dimension == 1 { return :proof(for_a_line(action)) }

  var growth = Growth(inherited)
  growth.grow(action)
  if growth.is_finished() { return :subspace(growth.division()) }

  var word = Word(action).then(action, random_sum(action, edit rng))
  for attempt in 0..attempts {
    word = word.then(action, random_step(action, edit rng))
    NullVectors { factor, leads } = orbits.from_orbit(word.element, edit rng)
    if growth.dimension() > 0 {
      growth.add(leads)
    } else {
      vector = leads.rows.row_range(0, 1)
      match norton_test(action, word, factor.coefficients, vector) {
        :proof(certificate) => return :proof(certificate)
        :subspace(span) => growth = Growth.started(leads, span)
        :dual_subspace(span, covectors) => return :subspace(annihilated(action, span, covectors))
        :nothing => {
          if attempt >= attempts_before_commutators {
            other = random_step(action, edit rng).apply(action, word.element)
            span =
              action.spin(commutator_seed(vector, word.element, other, factor.at(word.element)))
            if span.dimension() > 0 and not span.is_everything() {
              return :subspace(Division.without_leads(span.subspace()))
            }
          }

          continue
        }
      }
    }

    growth.grow(action)
    if not growth.is_finished() {
      // Even a random vector spun to little, so any vectors will do.
      growth.add(Leads.one_by_one(Matrix.identity(action.field, action.dimension)))
      growth.grow(action)
    }

    break
  }

  if growth.dimension() > 0 { :subspace(growth.division()) } else { none }
}

// Grows a subspace that the transposes preserve, and divides the space by its annihilator.
fn annihilated(action: Representation, take span: Tower, take covectors: Matrix) -> Division {
  var growth = Growth.started(Leads.one_by_one(covectors), span)
  growth.grow(action.transposed())
  Division.without_leads(growth.division().span.annihilator())
}

// Commutators about double an attempt's cost, and few searches last long enough to need them.
const attempts_before_commutators = 6

// Where copies of one piece over a large field are twisted together, hardly any null vector lies in
// a preserved subspace. Ivanyos and Lux showed that its image under a commutator usually does, once
// that's projected back onto the space that powers of the singular matrix send to zero.
fn commutator_seed(
  vector: Matrix,
  element: Matrix,
  other: Matrix,
  take singular: Matrix,
) -> Matrix {
  var image = vector.times(other).times(element)
  image.add_scaled(vector.times(element).times(other), -1)

  for _ in 0..element.rows.bit_width() { singular = singular.times(singular) }
  var basis = singular.null_space(), projected = copy basis
  basis.append(singular.echelon_form())
  projected.append(Matrix.zero(basis.field, basis.rows - projected.rows, basis.columns))
  inverse = basis.inverse() else panic("a high power's null space and rows make up a basis")
  image.times(inverse).times(projected)
}
