// Splits the symmetries of six points, over a field where they split well and one where they don't.
import meataxe { Field, Matrix, Representation }

// The matrix that sends point i to point images[i].
fn permutation(field: Field, images: [Int]) -> Matrix {
  Matrix.filled_by(field, images.size, images.size, (from, to) => Int(images[from] == to))
}

fn main() {
  for field in [Field.gf5, :gf3] {
    exchange = permutation(field, [1, 0, 2, 3, 4, 5])
    rotation = permutation(field, [1, 2, 3, 4, 5, 0])
    whole = Representation.new([exchange, rotation])
    found = meataxe.split(whole)
    Console.print("Modulo {field.order}, the pieces have dimensions {found.dimensions()}.")
    for piece in found.pieces {
      verdict = match piece.verdict {
        :irreducible(_) => "is irreducible"
        :undecided => "is undecided"
      }

      Console.print("This piece {verdict}. The rotation acts on it as:")
      Console.print("{piece.action.generators[1]}")
    }

    Console.print("In the new basis, the whole rotation is:")
    Console.print("{found.basis.times(rotation).times(found.inverse)}\n")
  }
}
