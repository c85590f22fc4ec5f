// README.md's example, which is the flip and the turn of a triangle, and what's made from it.
import meataxe { Catalogue, Decomposition, Field, Matrix, Representation, split }
import /src/samples
import ./helpers { add_and_check }

pub fn triangle(field: Field) -> Representation { samples.symmetric_group(field, 3) }

// The triangle's flip and turn, as they permute its six symmetries.
pub fn regular_triangle(field: Field) -> Representation {
  samples.permutations(field, [[3, 5, 4, 0, 2, 1], [1, 2, 0, 4, 5, 3]])
}

pub fn catalogue_of_corners() -> Catalogue {
  var known = Catalogue.new(:gf5, 2)
  expect "{add_and_check(edit known, split(triangle(:gf5)))}" == "1a + 2a"
  known
}

// Ways to spoil the split of a triangle's corners, whose basis stays 3 by 3.
pub type Slip = no_line | two_planes | no_pieces | short_inverse | inverse_modulo_7

pub fn corners_with(slip: Slip) -> Decomposition {
  var found = split(triangle(:gf5))
  match slip {
    :no_line => found.pieces.retain(piece => piece.action.dimension == 2)
    :two_planes => found.pieces.append(corners_with(:no_line).pieces)
    :no_pieces => found.pieces.clear()
    :short_inverse => found.inverse = found.inverse.row_range(0, 2)
    :inverse_modulo_7 => found.inverse = Matrix.identity(:gf7, 3)
  }

  found
}
