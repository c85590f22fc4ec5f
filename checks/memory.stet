// Splits a large representation and checks the answer, under a limit on memory. It's too slow
// without the optimizer, so test/memory.sh runs it.
import meataxe { Matrix, Representation }
import tasks

// This is a prime, and the powers of 2 reach every residue but zero. So a cycle of this many points
// has a piece whose polynomial is as long as it can be.
const size = 4003

// This is what 40 matrices take, over GF(2).
const limits = tasks.Limits { memory: 40 * size * size / 8 }

fn main() {
  turn = Matrix.filled_by(:gf2, size, size, (row, column) => Int(column == (row + 1) % size))
  whole = Representation.new([turn])
  found = meataxe.split(whole)

  // These only get one core, which mustn't change the answer.
  if tasks.isolated(limits, () => meataxe.split(whole)) != found { panic("the splits differ") }
  tasks.isolated(limits, () => found.check(whole))
}
