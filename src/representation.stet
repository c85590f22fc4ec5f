// A list of square matrices that act on row vectors, and the subspaces that they all preserve.
import ./algebra { Ring }
import ./field { Field }
import ./matrix { Matrix }
import ./subspace { Subspace }
import ./tower { Tower }

pub type Representation {
  pub readonly field: Field,
  pub readonly dimension: Size,
  pub readonly generators: List<Matrix>,
}
  claim every generator in @generators { generator.has_shape(@field, @dimension, @dimension) }

Representation is Equal

// Why some matrices aren't a representation. A number is the index of the first that's at fault.
pub type Mismatch = no_matrices | not_square(Int) | different_size(Int) | different_field(Int)

Mismatch is Shown {
  fn text(self) -> Text {
    match self {
      :no_matrices => "a representation needs at least one matrix"
      :not_square(index) => "matrix {index} isn't square"
      :different_size(index) => "matrix {index} isn't the same size as matrix 0"
      :different_field(index) => "matrix {index} isn't over the same field as matrix 0"
    }
  }
}

pub fn Representation.new(take generators: List<Matrix>) -> Representation fails Mismatch {
  claim if succeeds { result.generators == old generators }
  claim succeeds
    == (old generators.size > 0 and every generator in old generators {
      generator.has_shape(
        (old generators)[0].field,
        (old generators)[0].rows,
        (old generators)[0].rows,
      )
    })

  // A failure names the first matrix that's at fault, and what's wrong with it.
  claim (fails :no_matrices) == (old generators.size == 0)
  claim if fails :not_square(index) {
    is_first_misfit(old generators, index)
      and (old generators)[index].rows != (old generators)[index].columns
  }

  claim if fails :different_size(index) {
    is_first_misfit(old generators, index)
      and (old generators)[index].rows != (old generators)[0].rows
  }

  claim if fails :different_field(index) {
    is_first_misfit(old generators, index)
      and (old generators)[index].field != (old generators)[0].field
  }

  first = generators.first() else fail :no_matrices
  (field, dimension) = (first.field, first.rows)
  for index, generator in generators {
    if generator.rows != generator.columns { fail :not_square(index) }
    if generator.rows != dimension { fail :different_size(index) }
    if generator.field != field { fail :different_field(index) }
  }

  Representation { field, dimension, generators }
}

spec fn is_first_misfit(matrices: [Matrix], index: Int) -> Bool {
  0 <= index < matrices.size and every at in 0..index + 1 {
    matrices[at].has_shape(matrices[0].field, matrices[0].rows, matrices[0].rows) == (at < index)
  }
}

internal spec fn Representation.ring(self) -> Ring { Ring { field: @field, size: @dimension } }

// Returns the smallest subspace that holds the rows of `seeds` and is preserved by every generator.
internal fn Representation.spin(self, take seeds: Matrix) -> Tower {
  var span = Tower(@field, @dimension)
  @spin_onto(edit span, seeds)
  span
}

// Like `spin`, but grows a subspace that's already preserved.
internal fn Representation.spin_onto(self, edit span: Tower, take seeds: Matrix) {
  // All the vectors that one round gained are multiplied together in the next, so that the work is
  // done in tiles.
  var frontier = span.add(seeds), rounds = 0, recent = @no_rows(), leaps = List<Matrix>()
  while frontier.rows > 0 and not span.is_everything() {
    frontier = @add_images(edit span, frontier, leaps)
    rounds += 1

    // A long cycle gains one vector in each round, which is too few for tiles. So if it has far to
    // go, what its last few rounds gained is moved ahead by as many in each round from then on.
    if 0 <= rounds_before_leaps - rounds < 1 << leap_squarings { recent.append(frontier) }
    if rounds == rounds_before_leaps
        and 0 < 3 * rounds * frontier.rows < @dimension - span.dimension() {
      leaps.push(@leap())
      swap(edit frontier, edit recent)
    }
  }
}

const rounds_before_leaps = 64
const leap_squarings = 5

// Until there are this many images, it's cheaper to reduce them together.
const rows_worth_reducing = 128

// Adds the rows' images under the generators and the leaps, and returns what the span gained.
fn Representation.add_images(self, edit span: Tower, rows: Matrix, leaps: [Matrix]) -> Matrix {
  var images = @no_rows(), gained = @no_rows()
  for index in 0..@generators.size + leaps.size {
    if images.rows >= rows_worth_reducing {
      gained.append(span.add(replace(edit images, @no_rows())))
    }

    if span.is_everything() { return gained }
    images.append(rows.times(@generators.get(index) else leaps[index - @generators.size]))
  }

  gained.append(span.add(images))
  gained
}

internal fn Representation.no_rows(self) -> Matrix { Matrix.zero(@field, 0, @dimension) }

// Returns a high power of the generators' sum, which preserves every subspace that they all do.
fn Representation.leap(self) -> Matrix {
  var power = Matrix.zero(@field, @dimension, @dimension)
  for generator in @generators { power.add_scaled(generator, 1) }
  for _ in 0..leap_squarings { power = power.times(power) }
  power
}

// The transposes preserve the annihilator of each subspace that the generators preserve.
internal fn Representation.transposed(self) -> Representation {
  generators = @generators.map(generator => generator.transposed())
  Representation { field: @field, dimension: @dimension, generators }
}

// Returns the action of the generators at these places, in this order.
internal fn Representation.picked(self, places: [Int]) -> Representation {
  claim result.is_picked_from(self, places)

  generators = places.map(place => @generators[place])
  Representation { field: @field, dimension: @dimension, generators }
}

pub spec fn Representation.is_picked_from(self, other: Representation, places: [Int]) -> Bool {
  @field == other.field
    and @dimension == other.dimension
    and @generators.size == places.size
    and every at, place in places {
      0 <= place < other.generators.size and @generators[at] == other.generators[place]
    }
}

// Returns the direct sum, which acts on a vector of this action with one of the other's beside it.
internal fn Representation.beside(self, other: Representation) -> Representation {
  generators = List.filled_by(@generators.size, index => {
    var both = @generators[index].beside(Matrix.zero(@field, @dimension, other.dimension))
    both.append(Matrix.zero(@field, other.dimension, @dimension).beside(other.generators[index]))
    both
  })

  Representation { field: @field, dimension: @dimension + other.dimension, generators }
}

// Returns the action on a preserved subspace, in that subspace's basis.
internal fn Representation.restricted_to(self, span: Subspace) -> Representation {
  basis = span.basis()
  generators = @generators.map(generator => basis.times(generator.columns_at(span.pivots)))
  Representation { field: @field, dimension: span.dimension(), generators }
}

// Returns the action on the quotient by a preserved subspace, in the basis of its free columns.
internal fn Representation.quotient_by(self, span: Subspace) -> Representation {
  generators = @generators.map(generator => span.project(generator.rows_at(span.free)))
  Representation { field: @field, dimension: span.free.size, generators }
}
