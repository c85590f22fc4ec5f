// A second checker of evidence, which fixes what evidence means in every version of the package. It
// works on lists of integers, and calls none of the package's code.
import json { Json }
import ./plain { Rows }

pub data Step { left: List<Int>, right: List<Int>, added: List<Int> }

pub data Certificate {
  steps: List<Step>,
  polynomial: List<Int>,
  vector: List<Int>,
  covector: List<Int>,
}

// An undecided piece has no certificate.
pub data Piece { generators: List<Rows>, certificate: Certificate? }

pub data Evidence is Json {
  prime: Int,
  generators: List<Rows>,
  basis: Rows,
  inverse: Rows,
  pieces: List<Piece>,
}

pub fn Evidence.is_true(self) -> Bool {
  size = @generators[0].size
  if @pieces.sum(piece => piece.generators[0].size) != size { return false }
  if plain.product(@prime, @basis, @inverse) != plain.identity(size) { return false }
  for index, generator in @generators {
    form = plain.product(@prime, plain.product(@prime, @basis, generator), @inverse)
    var start = 0
    for piece in @pieces {
      end = start + piece.generators[index].size
      expected = piece.generators[index].map(row => row + List.filled(size - end, 0))
      if form[start..end].map(row => row[start..].list()) != expected { return false }
      start = end
    }
  }

  @pieces.all(piece => {
    piece.certificate.map(certificate => certificate.proves(@prime, piece.generators)) else true
  })
}

// Returns whether each of Norton's conditions holds.
pub fn Certificate.proves(self, prime: Int, generators: [Rows]) -> Bool {
  factor = plain.trimmed(@polynomial)
  if not plain.is_irreducible_polynomial(prime, factor) { return false }
  singular = plain.evaluate(prime, factor, combination(prime, generators, @steps))
  transposes = generators.map(generator => plain.transposed(generator))
  singular.size - plain.rank(prime, singular) == factor.size - 1
    and is_witness(prime, @vector, singular, generators)
    and is_witness(prime, @covector, plain.transposed(singular), transposes)
}

// Returns the combination's trace after each step.
pub fn traces(prime: Int, generators: [Rows], steps: [Step]) -> List<Int> {
  List.filled_by(steps.size, last => {
    element = combination(prime, generators, steps[..last + 1])
    List.filled_by(element.size, at => element[at][at]).sum() % prime
  })
}

pub fn tell_apart(prime: Int, steps: [Step], first: [Rows], second: [Rows]) -> Bool {
  first[0].size != second[0].size or traces(prime, first, steps) != traces(prime, second, steps)
}

pub data Kind { name: Text, piece: Piece, traces: List<Int> }

pub data Catalogue is Json { prime: Int, matrix_count: Size, kinds: List<Kind>, steps: List<Step> }

pub fn Catalogue.is_true(self) -> Bool {
  letters = "abcdefghijklmnopqrstuvwxyz".char_list().map(letter => "{letter}")
  suffixes = letters + letters.flat_map(first => letters.map(second => first + second))
  for index, kind in @kinds {
    (generators, size) = (kind.piece.generators, kind.piece.generators[0].size)
    certificate = kind.piece.certificate else return false
    rivals = @kinds[..index].filter(other => other.piece.generators[0].size == size)
    is_right = kind.name == "{size}{suffixes[rivals.size]}"
      and certificate.proves(@prime, generators)
      and traces(@prime, generators, @steps).first_items(kind.traces.size) == kind.traces
      and rivals.all(other => {
        other.traces.first_items(kind.traces.size) != kind.traces.first_items(other.traces.size)
      })

    if not is_right { return false }
  }

  @kinds.map(kind => kind.piece.generators[0].size).is_sorted()
}

pub data Match { name: Text, basis: Rows }

// A count is beside its name, and an undecided piece's index is beside its dimension.
pub data Tally is Json {
  matches: List<Match?>,
  counts: List<(Text, Size)>,
  undecided: List<(Size, Size)>,
}

pub fn Tally.is_true(self, pieces: [Piece], known: Catalogue) -> Bool {
  if @matches.size != pieces.size { return false }
  var counts: List<(Text, Size)> = known.kinds.map(kind => (kind.name, 0))
  var undecided = List<(Size, Size)>()
  for index, piece in pieces {
    certificate = piece.certificate else {
      if @matches[index] is not none { return false }
      undecided.push((index, piece.generators[0].size))
      continue
    }

    matched = @matches[index] else return false
    place = known.kinds.find_where(kind => kind.name == matched.name) else return false
    target = known.kinds[place].piece.generators
    if not certificate.proves(known.prime, piece.generators) { return false }
    if not plain.turns_into(known.prime, matched.basis, piece.generators, target) { return false }
    counts[place].1 += 1
  }

  @counts == counts.filter(((_, count)) => count > 0) and @undecided == undecided
}

fn is_witness(prime: Int, vector: List<Int>, singular: Rows, generators: [Rows]) -> Bool {
  plain.product(prime, [vector], singular)[0].all(entry => entry == 0)
    and plain.spin(prime, generators, [vector]).size == vector.size
}

fn combination(prime: Int, generators: [Rows], steps: [Step]) -> Rows {
  size = generators[0].size
  terms = generators.list() + [plain.identity(size)]
  var element = List.filled(size, List.filled(size, 0))
  for step in steps {
    left = plus_weighted(prime, element, step.left, terms)
    right = plus_weighted(prime, element, step.right, terms)
    element = plus_weighted(prime, plain.product(prime, left, right), step.added, terms)
  }

  element
}

fn plus_weighted(prime: Int, take sum: Rows, weights: [Int], terms: [Rows]) -> Rows {
  for index, term in terms { sum = plain.sum(prime, sum, weights[index], term) }
  sum
}
