// A second checker of evidence, which fixes what evidence means in every version of the package. It
// works on lists of integers, and calls none of the package's code.
import json { Json }
import ./plain { Rows }

pub data Step { left: List<Int>, right: List<Int>, added: List<Int> }

pub data Certificate {
  steps: List<Step>,
  polynomial: List<Int>,
  vector: List<Int>,
  covector: List<Int>,
}

// An undecided piece has no certificate.
pub data Piece { generators: List<Rows>, certificate: Certificate? }

pub data Evidence is Json {
  prime: Int,
  generators: List<Rows>,
  basis: Rows,
  inverse: Rows,
  pieces: List<Piece>,
}

pub fn Evidence.is_true(self) -> Bool {
  size = @generators[0].size
  if @pieces.sum(piece => piece.generators[0].size) != size { return false }
  if plain.product(@prime, @basis, @inverse) != plain.identity(size) { return false }
  for index, generator in @generators {
    form = plain.product(@prime, plain.product(@prime, @basis, generator), @inverse)
    var start = 0
    for piece in @pieces {
      end = start + piece.generators[index].size
      expected = piece.generators[index].map(row => row + List.filled(size - end, 0))
      if form[start..end].map(row => row[start..].list()) != expected { return false }
      start = end
    }
  }

  @pieces.all(piece => {
    piece.certificate.map(certificate => certificate.proves(@prime, piece.generators)) else true
  })
}

// Returns whether each of Norton's conditions holds.
pub fn Certificate.proves(self, prime: Int, generators: [Rows]) -> Bool {
  factor = plain.trimmed(@polynomial)
  if not plain.is_irreducible_polynomial(prime, factor) { return false }
  singular = plain.evaluate(prime, factor, combination(prime, generators, @steps))
  transposes = generators.map(generator => plain.transposed(generator))
  singular.size - plain.rank(prime, singular) == factor.size - 1
    and is_witness(prime, @vector, singular, generators)
    and is_witness(prime, @covector, plain.transposed(singular), transposes)
}

// Returns the combination's trace after each step.
pub fn traces(prime: Int, generators: [Rows], steps: [Step]) -> List<Int> {
  List.filled_by(steps.size, last => {
    element = combination(prime, generators, steps[..last + 1])
    List.filled_by(element.size, at => element[at][at]).sum() % prime
  })
}

pub fn tell_apart(prime: Int, steps: [Step], first: [Rows], second: [Rows]) -> Bool {
  first[0].size != second[0].size or traces(prime, first, steps) != traces(prime, second, steps)
}

fn is_witness(prime: Int, vector: List<Int>, singular: Rows, generators: [Rows]) -> Bool {
  plain.product(prime, [vector], singular)[0].all(entry => entry == 0)
    and plain.spin(prime, generators, [vector]).size == vector.size
}

fn combination(prime: Int, generators: [Rows], steps: [Step]) -> Rows {
  size = generators[0].size
  terms = generators.list() + [plain.identity(size)]
  var element = List.filled(size, List.filled(size, 0))
  for step in steps {
    left = plus_weighted(prime, element, step.left, terms)
    right = plus_weighted(prime, element, step.right, terms)
    element = plus_weighted(prime, plain.product(prime, left, right), step.added, terms)
  }

  element
}

fn plus_weighted(prime: Int, take sum: Rows, weights: [Int], terms: [Rows]) -> Rows {
  for index, term in terms { sum = plain.sum(prime, sum, weights[index], term) }
  sum
}
