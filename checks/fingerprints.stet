// Splits representations that are large enough to be shared among cores, and prints a fingerprint
// of all that's in each result, in its tally and in a pick from it. test/cores.sh compares those
// across counts of cores.
import codec
import meataxe { Catalogue, Decomposition, Field, Matrix, Options, Representation }
import random { Rng }
import sha256 { Sha256 }
import /inputs/groups
import /inputs/matrices { layered, matrices_of }

// These share out sparse products, both sides of many cuts, a polynomial's factors, and
// eigenvalues.
type Family = m24_triples | s7_lists | cyclic | three_layers

fn generators_of(family: Family, field: Field, edit rng: Rng) -> List<Matrix> {
  match family {
    :m24_triples => matrices_of(field, groups.on_sets(groups.m24(), 3))
    :s7_lists => matrices_of(field, groups.on_lists(groups.symmetric(7), 4))
    :cyclic => matrices_of(field, groups.cyclic(799))
    :three_layers => layered(field, [400, 400, 400], :below, 2, edit rng)
  }
}

fn add_matrix(edit hash: Sha256, matrix: Matrix) {
  for row in matrix.to_rows() { hash.add(row.map(entry => u8(entry)) + [';']) }
}

fn fingerprint(found: Decomposition) -> Text {
  var hash = Sha256.new()
  add_matrix(edit hash, found.basis)
  add_matrix(edit hash, found.inverse)
  for piece in found.pieces {
    for generator in piece.action.generators { add_matrix(edit hash, generator) }
    :irreducible(proof) = piece.verdict else continue
    for step in proof.steps { hash.add(step.left + step.right + step.added) }
    hash.add(proof.polynomial)
    add_matrix(edit hash, proof.vector)
    add_matrix(edit hash, proof.covector)
  }

  codec.hex(hash.digest())
}

fn fingerprint_of_tally(whole: Representation, found: Decomposition) -> Text {
  var hash = Sha256.new(), known = Catalogue.new(whole.field, whole.generators.size)
  for entry in known.add(found).matches {
    matched = entry else panic("a piece was left undecided")
    hash.add(matched.name)
    add_matrix(edit hash, matched.basis)
  }

  for kind in known.kinds { hash.add(kind.traces + [';']) }
  for step in known.steps { hash.add(step.left + step.right + step.added) }
  codec.hex(hash.digest())
}

// Where there are several matrices, this leaves the first out, which takes new searches.
fn fingerprint_of_pick(whole: Representation, found: Decomposition) -> Text {
  last = whole.generators.size - 1
  places = [last, min(1, last)]
  picked = meataxe.pick(found, places)
  picked.check(Representation.new(places.map(place => whole.generators[place])))
  fingerprint(picked)
}

fn main() {
  var rng = random.new(1)
  for seed, field in Field.all {
    for family in Family.all {
      whole = Representation.new(generators_of(family, field, edit rng))
      found = meataxe.split(whole, Options { seed })
      found.check(whole)
      if not found.is_complete() { panic("a piece was left undecided") }
      (tally, pick) = (fingerprint_of_tally(whole, found), fingerprint_of_pick(whole, found))
      Console.print("{field} {family}: {fingerprint(found)} {tally} {pick}")
    }
  }
}
