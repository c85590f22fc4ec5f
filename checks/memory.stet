// Splits large representations and checks evidence, under a limit on memory. It's too slow without
// the optimizer, so test/memory.sh runs it.
import meataxe { Certificate, Matrix, Representation, Step }
import random { Rng }
import tasks
import /inputs/groups
import /inputs/matrices { jordan_block, layered, matrices_of, random_matrix }

// This is a prime, and the powers of 2 reach every residue but zero. So a cycle of this many points
// has a piece whose polynomial is as long as it can be.
const size = 4003

// This is what 40 matrices take, over GF(2).
const limits = tasks.Limits { memory: 40 * size * size / 8 }

// These have the longest polynomial, long spins, the most pieces, and the densest arithmetic.
type Family = cycle | symmetric_group | scalars | one_chain | triangular | dense

fn generators_of(family: Family, edit rng: Rng) -> List<Matrix> {
  match family {
    :cycle => matrices_of(:gf2, groups.cyclic(size))
    :symmetric_group => matrices_of(:gf2, groups.symmetric(size))
    :scalars => [Matrix.identity(:gf2, size)]
    :one_chain => [jordan_block(:gf2, size)]
    :triangular => layered(:gf2, List.filled(size, 1), :above, 2, edit rng)
    :dense => List.filled_by(2, _ => random_matrix(:gf2, size, edit rng))
  }
}

// Returns whether `check` refuses the certificate that gives it the most to work out.
fn refuses_forgery(action: Representation) -> Bool {
  ones = List.filled(action.generators.size + 1, u8(1))
  vector = Matrix.zero(:gf2, 1, size)
  forged = Certificate {
    steps: List.filled(100, Step { left: ones, right: ones, added: ones }),
    polynomial: List.filled(size, 1),
    vector,
    covector: vector,
  }

  forged.check(action) catch _ { return true }
  false
}

fn main() {
  var rng = random.new(1)
  for family in Family.all {
    whole = Representation.new(generators_of(family, edit rng))
    found = meataxe.split(whole)

    // These only get one core, which mustn't change the answer.
    if tasks.isolated(limits, () => meataxe.split(whole)) != found { panic("the splits differ") }
    tasks.isolated(limits, () => found.check(whole))
    if not tasks.isolated(limits, () => refuses_forgery(whole)) { panic("a forgery passed") }
  }
}
