// Converts evidence between the package's types and those of the second checker.
import ./certificate { Certificate }
import ./decomposition { Decomposition }
import ./plain_check { Evidence }
import ./representation { Representation }
import ./samples

pub fn of(whole: Representation, found: Decomposition) -> Evidence {
  Evidence {
    prime: whole.field.order,
    generators: samples.rows_of(whole),
    basis: found.basis.to_rows(),
    inverse: found.inverse.to_rows(),
    pieces: found.pieces.map(piece => plain_check.Piece {
      generators: samples.rows_of(piece.action),
      certificate: if piece.verdict is :irreducible(proof) {
        plain_certificate(proof)
      } else {
        none
      },
    }),
  }
}

pub fn plain_certificate(certificate: Certificate) -> plain_check.Certificate {
  plain_check.Certificate {
    steps: certificate.steps.map(step => plain_check.Step {
      left: numbers(step.left),
      right: numbers(step.right),
      added: numbers(step.added),
    }),
    polynomial: numbers(certificate.polynomial),
    vector: certificate.vector.to_rows()[0],
    covector: certificate.covector.to_rows()[0],
  }
}

fn numbers(entries: [u8]) -> List<Int> { entries.map(entry => Int(entry)) }
