// What the tests in this folder share.
import meataxe { Catalogue, Decomposition, Representation, Tally }
import /src/evidence
import /src/plain
import /src/samples

pub type Small = Int where 1 <= it <= 3
pub type Sizes = List<Small> where 1 <= it.size <= 6

// Checks what a decomposition promises about subspaces and blocks, with plain arithmetic too.
pub fn expect_true_of(whole: Representation, found: Decomposition) {
  prime = Int(whole.field.order)
  basis = found.basis.to_rows()
  inverse = found.inverse.to_rows()
  expect found.check(whole) succeeds
  expect evidence.of(whole, found).is_true()
  expect found.dimensions().sum() == whole.dimension
  expect plain.product(prime, basis, inverse) == plain.identity(whole.dimension)
  for index, generator in samples.rows_of(whole) {
    form = plain.product(prime, plain.product(prime, basis, generator), inverse)
    var start = 0
    for count, piece in found.pieces {
      end = start + piece.action.dimension
      block = form[start..end].map(row => row[start..end].list())
      expect block == piece.action.generators[index].to_rows()

      subspace = found.subspace(count + 1).to_rows()
      expect plain.rank(prime, subspace + plain.product(prime, subspace, generator)) == end
      start = end
    }
  }
}

pub fn add_and_check(edit known: Catalogue, found: Decomposition) -> Tally {
  counted = known.add(found)
  expect known.check() succeeds
  expect counted.check(found, known) succeeds
  counted
}

pub fn names_in(known: Catalogue) -> List<Text> { known.kinds.map(kind => kind.name) }

pub fn at_places(whole: Representation, places: [Int]) -> Representation {
  generators = samples.rows_of(whole)
  samples.of_rows(whole.field, places.map(place => generators[place]))
}

// Returns the text of the failure that a call has to end in.
pub fn failure_of<T, E: Shown>(call: fn() -> T fails E) -> Text {
  _ = call() catch failure { return "{failure}" }
  panic("it didn't fail")
}
