// Prints this version's evidence for a few small representations, a line of JSON for each. Before a
// change to the search, save that in versions/saved/, where tests/splits.tests goes on checking it.
import json { Json }
import meataxe { Field, Representation }
import random
import /inputs/matrices { layered }

type Rows = List<List<Int>>

// These have the same form in JSON as the types in src/plain_check.tests.
data Weights { left: List<Int>, right: List<Int>, added: List<Int> }

data Certificate {
  steps: List<Weights>,
  polynomial: List<Int>,
  vector: List<Int>,
  covector: List<Int>,
}

data Piece { generators: List<Rows>, certificate: Certificate? }

data Evidence is Json {
  prime: Int,
  generators: List<Rows>,
  basis: Rows,
  inverse: Rows,
  pieces: List<Piece>,
}

fn numbers(entries: [u8]) -> List<Int> { entries.map(entry => Int(entry)) }

fn saved(piece: meataxe.Piece) -> Piece {
  generators = piece.action.generators.map(generator => generator.to_rows())
  :irreducible(proof) = piece.verdict else return Piece { generators, certificate: none }
  certificate = Certificate {
    steps: proof.steps.map(step => Weights {
      left: numbers(step.left),
      right: numbers(step.right),
      added: numbers(step.added),
    }),
    polynomial: numbers(proof.polynomial),
    vector: proof.vector.to_rows()[0],
    covector: proof.covector.to_rows()[0],
  }

  Piece { generators, certificate }
}

fn main() {
  var rng = random.new(1)
  for field in Field.all {
    for count in 1..=2 {
      generators = layered(field, [5, 3], :below, count, edit rng)
      found = meataxe.split(Representation.new(generators))
      Console.print(json.encode(Evidence {
        prime: field.order,
        generators: generators.map(generator => generator.to_rows()),
        basis: found.basis.to_rows(),
        inverse: found.inverse.to_rows(),
        pieces: found.pieces.map(piece => saved(piece)),
      }))
    }
  }
}
