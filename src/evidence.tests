// Converts evidence between the package's types and those of the second checker.
import ./catalogue { Catalogue, Kind }
import ./certificate { Certificate }
import ./combination { Step }
import ./decomposition { Decomposition, Piece }
import ./field { Field }
import ./matrix { Matrix }
import ./plain_check { Evidence }
import ./representation { Representation }
import ./samples
import ./tally { KindCount, Match, Tally, UndecidedPiece }

pub fn of(whole: Representation, found: Decomposition) -> Evidence {
  Evidence {
    prime: whole.field.order,
    generators: samples.rows_of(whole),
    basis: found.basis.to_rows(),
    inverse: found.inverse.to_rows(),
    pieces: found.pieces.map(piece => plain_piece(piece)),
  }
}

pub fn plain_piece(piece: Piece) -> plain_check.Piece {
  plain_check.Piece {
    generators: samples.rows_of(piece.action),
    certificate: if piece.verdict is :irreducible(proof) { plain_certificate(proof) } else { none },
  }
}

pub fn plain_catalogue(known: Catalogue) -> plain_check.Catalogue {
  plain_check.Catalogue {
    prime: known.field.order,
    matrix_count: known.matrix_count,
    kinds: known.kinds.map(kind => plain_check.Kind {
      name: kind.name,
      piece: plain_piece(kind.piece),
      traces: numbers(kind.traces),
    }),
    steps: plain_steps(known.steps),
  }
}

pub fn plain_tally(counted: Tally) -> plain_check.Tally {
  plain_check.Tally {
    matches: counted.matches.map(entry => entry.map(matched => {
      plain_check.Match { name: matched.name, basis: matched.basis.to_rows() }
    })),
    counts: counted.counts.map(kind => (kind.name, kind.count)),
    undecided: counted.undecided.map(piece => (piece.index, piece.dimension)),
  }
}

pub fn plain_certificate(certificate: Certificate) -> plain_check.Certificate {
  plain_check.Certificate {
    steps: plain_steps(certificate.steps),
    polynomial: numbers(certificate.polynomial),
    vector: certificate.vector.to_rows()[0],
    covector: certificate.covector.to_rows()[0],
  }
}

pub fn plain_steps(steps: [Step]) -> List<plain_check.Step> {
  steps.map(step => plain_check.Step {
    left: numbers(step.left),
    right: numbers(step.right),
    added: numbers(step.added),
  })
}

fn numbers(entries: [u8]) -> List<Int> { entries.map(entry => Int(entry)) }

// This undoes `of`.
pub fn read(saved: Evidence) -> (Representation, Decomposition) {
  field = Field.of_order(saved.prime) else panic("it's a prime below sixteen")
  pieces = saved.pieces.map(piece => read_piece(field, piece))
  (basis, inverse) = (Matrix.from_rows(field, saved.basis), Matrix.from_rows(field, saved.inverse))
  (samples.of_rows(field, saved.generators), Decomposition { basis, inverse, pieces })
}

pub fn read_catalogue(saved: plain_check.Catalogue) -> Catalogue {
  field = Field.of_order(saved.prime) else panic("it's a prime below sixteen")
  kinds = saved.kinds.map(kind => {
    Kind { name: kind.name, piece: read_piece(field, kind.piece), traces: bytes(kind.traces) }
  })

  Catalogue { field, matrix_count: saved.matrix_count, kinds, steps: read_steps(saved.steps) }
}

pub fn read_tally(field: Field, saved: plain_check.Tally) -> Tally {
  Tally {
    matches: saved.matches.map(entry => entry.map(matched => {
      Match { name: matched.name, basis: Matrix.from_rows(field, matched.basis) }
    })),
    counts: saved.counts.map(((name, count)) => KindCount { name, count }),
    undecided: saved.undecided.map(((index, dimension)) => UndecidedPiece { index, dimension }),
  }
}

fn read_piece(field: Field, saved: plain_check.Piece) -> Piece {
  action = samples.of_rows(field, saved.generators)
  proof = saved.certificate else return Piece { action, verdict: :undecided }
  Piece { action, verdict: :irreducible(read_certificate(field, proof)) }
}

fn read_steps(saved: [plain_check.Step]) -> List<Step> {
  saved.map(step => {
    Step { left: bytes(step.left), right: bytes(step.right), added: bytes(step.added) }
  })
}

fn read_certificate(field: Field, saved: plain_check.Certificate) -> Certificate {
  Certificate {
    steps: read_steps(saved.steps),
    polynomial: bytes(saved.polynomial),
    vector: Matrix.from_rows(field, [saved.vector]),
    covector: Matrix.from_rows(field, [saved.covector]),
  }
}

fn bytes(entries: [Int]) -> List<u8> { entries.map(entry => u8(entry)) }
