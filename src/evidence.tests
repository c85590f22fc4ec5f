// Converts evidence between the package's types and those of the second checker.
import ./certificate { Certificate }
import ./decomposition { Decomposition, Piece }
import ./field { Field }
import ./matrix { Matrix }
import ./plain_check { Evidence }
import ./representation { Representation }
import ./samples
import ./word { Step }

pub fn of(whole: Representation, found: Decomposition) -> Evidence {
  Evidence {
    prime: whole.field.order,
    generators: samples.rows_of(whole),
    basis: found.basis.to_rows(),
    inverse: found.inverse.to_rows(),
    pieces: found.pieces.map(piece => plain_check.Piece {
      generators: samples.rows_of(piece.action),
      certificate: if piece.verdict is :irreducible(proof) {
        plain_certificate(proof)
      } else {
        none
      },
    }),
  }
}

pub fn plain_certificate(certificate: Certificate) -> plain_check.Certificate {
  plain_check.Certificate {
    steps: plain_steps(certificate.steps),
    polynomial: numbers(certificate.polynomial),
    vector: certificate.vector.to_rows()[0],
    covector: certificate.covector.to_rows()[0],
  }
}

pub fn plain_steps(steps: [Step]) -> List<plain_check.Step> {
  steps.map(step => plain_check.Step {
    left: numbers(step.left),
    right: numbers(step.right),
    added: numbers(step.added),
  })
}

fn numbers(entries: [u8]) -> List<Int> { entries.map(entry => Int(entry)) }

// This undoes `of`.
pub fn read(saved: Evidence) -> (Representation, Decomposition) {
  field = Field.of_order(saved.prime) else panic("it's a prime below sixteen")
  pieces = saved.pieces.map(piece => Piece {
    action: samples.of_rows(field, piece.generators),
    verdict: if piece.certificate is some(proof) {
      :irreducible(read_certificate(field, proof))
    } else {
      :undecided
    },
  })

  (basis, inverse) = (Matrix.from_rows(field, saved.basis), Matrix.from_rows(field, saved.inverse))
  (samples.of_rows(field, saved.generators), Decomposition { basis, inverse, pieces })
}

fn read_certificate(field: Field, saved: plain_check.Certificate) -> Certificate {
  Certificate {
    steps: saved.steps.map(step => Step {
      left: bytes(step.left),
      right: bytes(step.right),
      added: bytes(step.added),
    }),
    polynomial: bytes(saved.polynomial),
    vector: Matrix.from_rows(field, [saved.vector]),
    covector: Matrix.from_rows(field, [saved.covector]),
  }
}

fn bytes(entries: [Int]) -> List<u8> { entries.map(entry => u8(entry)) }
