// No check accepts evidence that's wrong or malformed, and no call crashes on it. These tests
// damage true evidence at random.
import meataxe {
  Catalogue, Certificate, Decomposition, Field, Flaw, Kind, Matrix, NoSuchSubspace, Options, Piece,
  Representation, Tally, UndecidedPiece, compare, pick, split,
}
import random
import /src/evidence
import /src/samples
import ./helpers { Sizes }

test "damaged evidence is never crashed on, and is only accepted if it's still true" (
  field: Field,
  sizes: Sizes,
  seed: Int,
) {
  var rng = random.new(seed)
  whole = samples.layered(edit rng, field, sizes, 2)
  original = split(whole, Options { seed })
  for _ in 0..30 {
    var found = copy original
    damage_split(edit found, edit rng)
    found.check(whole) catch flaw {
      // The second checker takes the shapes for granted.
      is_well_formed = match flaw {
        :not_preserved(_, _) | :wrong_block(_, _) => true
        :bad_certificate(_, gap) => gap is not :malformed
        :misshapen_piece(_) | :wrong_total | :bad_basis => false
      }

      expect not (is_well_formed and evidence.of(whole, found).is_true())
      continue
    }

    expect evidence.of(whole, found).is_true()
  }
}

test "a subspace whose basis is cut short is a failure" {
  var found = split(samples.symmetric_group(:gf5, 3))
  found.basis = found.basis.row_range(0, 1)
  expect found.subspace(2) fails Flaw.bad_basis
}

test "a damaged split gives just the subspaces whose pieces and rows it still has" (
  field: Field,
  sizes: Sizes,
  seed: Int,
) {
  var rng = random.new(seed)
  original = split(samples.layered(edit rng, field, sizes, 2), Options { seed })
  for _ in 0..30 {
    var found = copy original
    damage_split(edit found, edit rng)
    for count in -1..=original.pieces.size {
      if count < 0 or count > found.pieces.size {
        expect found.subspace(count) fails NoSuchSubspace { .. }
        continue
      }

      rows = found.dimensions()[..count].sum()
      if rows > found.basis.rows {
        expect found.subspace(count) fails Flaw.bad_basis
      } else {
        expect found.subspace(count).to_rows() == found.basis.to_rows()[..rows]
      }
    }
  }
}

test "picking never crashes on a damaged split, and fails just on a false certificate or a misfit" (
  field: Field,
  sizes: Sizes,
  seed: Int,
) {
  var rng = random.new(seed)
  original = split(samples.layered(edit rng, field, sizes, 2), Options { seed })
  for _ in 0..10 {
    var found = copy original
    damage_split(edit found, edit rng)
    places = List.filled_by(1 + rng.below(3), _ => Int(rng.below(2)))
    if not found.pieces.all(piece => has_no_false_certificate(piece)) {
      expect pick(found, places) fails :bad_certificate(_, _)
    } else if not has_fitting_basis(found) {
      expect pick(found, places) fails :misfit(_)
    } else {
      expect pick(found, places).pieces.all(piece => has_no_false_certificate(piece))
    }
  }
}

test "no call crashes on a damaged catalogue or tally, and no check accepts a false one" (
  field: Field,
  sizes: Sizes,
  seed: Int,
) {
  var rng = random.new(seed), true_catalogue = Catalogue.new(field, 2)
  whole = samples.layered(edit rng, field, sizes, 2)
  _ = true_catalogue.add(split(samples.disguised(edit rng, whole)))
  true_split = split(whole)
  true_tally = true_catalogue.add(true_split)
  for _ in 0..30 {
    var known = copy true_catalogue, found = copy true_split, counted = copy true_tally
    index = rng.below(found.pieces.size)
    match rng.below(5) {
      0 => damage_piece(edit found.pieces[index], edit rng)
      1 => damage_tally(edit counted, edit rng)
      2 => if rng.below(2) == 0 {
        found.basis = damaged_matrix(found.basis, edit rng)
      } else {
        found.inverse = damaged_matrix(found.inverse, edit rng)
      }
      else => damage_catalogue(edit known, edit rng)
    }

    if passes(() => known.check()) { expect evidence.plain_catalogue(known).is_true() }
    if passes(() => counted.check(found, known)) {
      // The tally names every kind.
      saved = evidence.plain_catalogue(known)
      pieces = found.pieces.map(piece => evidence.plain_piece(piece))
      expect saved.is_true() and evidence.plain_tally(counted).is_true(pieces, saved)
      expect has_fitting_basis(found)
    }

    for kind in known.kinds {
      answer = compare(kind.piece, found.pieces[index]) catch _ { continue }
      expect answer.check(kind.piece, found.pieces[index]) succeeds
    }

    before = copy known
    expect passes(() => { _ = known.add(found) }) or known == before
  }
}

fn passes<E>(call: fn() fails E) -> Bool {
  call() catch _ { return false }
  true
}

fn has_fitting_basis(found: Decomposition) -> Bool {
  sides = [found.basis.rows, found.basis.columns, found.inverse.rows, found.inverse.columns]
  fields = found.pieces.map(piece => piece.action.field) + [found.basis.field, found.inverse.field]
  sides.all(side => side == found.dimensions().sum()) and fields.all(field => field == fields[0])
}

fn has_no_false_certificate(piece: Piece) -> Bool {
  :irreducible(proof) = piece.verdict else return true
  passes(() => proof.check(piece.action))
}

// The ways to damage each kind of evidence, from the largest to the smallest.

fn damage_catalogue(edit known: Catalogue, edit rng: random.Rng) {
  (index, other) = (rng.below(known.kinds.size), rng.below(known.kinds.size))
  match rng.below(12) {
    0 => known.field = Field.all[rng.below(6)]
    1 => known.matrix_count = rng.below(4)
    2 => known.kinds.swap(index, other)
    3 => _ = known.kinds.remove(index)
    4 => known.kinds[index].name = known.kinds[other].name
    5 => known.kinds[index].piece = known.kinds[other].piece
    6 => known.kinds[index] = Kind { ..known.kinds[other], name: known.kinds[index].name }
    7 if known.kinds[index].traces.size > 0 => damage_list(edit known.kinds[index].traces, edit rng)
    8 if known.steps.size > 0 => damage_list(edit known.steps[0].left, edit rng)
    9 => _ = known.steps.pop()
    else => damage_piece(edit known.kinds[index].piece, edit rng)
  }
}

fn damage_tally(edit counted: Tally, edit rng: random.Rng) {
  (index, other) = (rng.below(counted.matches.size), rng.below(counted.matches.size))
  kind = rng.below(counted.counts.size)
  match rng.below(8) {
    0 => counted.matches.swap(index, other)
    1 => counted.matches.truncate(index)
    2 => counted.matches[index] = none
    3 => counted.counts[kind].count = rng.below(3)
    4 => counted.undecided.push(UndecidedPiece { index, dimension: 1 })
    5 => if edit counted.matches[index] is some(matched) {
      matched.name = counted.counts[kind].name
    }
    else => if edit counted.matches[index] is some(matched) {
      matched.basis = damaged_matrix(matched.basis, edit rng)
    }
  }
}

fn damage_split(edit found: Decomposition, edit rng: random.Rng) {
  (index, other) = (rng.below(found.pieces.size), rng.below(found.pieces.size))
  match rng.below(9) {
    0 => found.basis = damaged_matrix(found.basis, edit rng)
    1 => found.inverse = damaged_matrix(found.inverse, edit rng)
    2 => found.pieces.swap(index, other)
    3 => found.pieces.truncate(index)
    4 => found.pieces[index].verdict = found.pieces[other].verdict
    5 => {
      generators =
        found.pieces[index].action.generators.map(matrix => damaged_matrix(matrix, edit rng))
      found.pieces[index].action = Representation.new(generators) catch _ { return }
    }
    else => if edit found.pieces[index].verdict is :irreducible(proof) {
      damage_certificate(edit proof, edit rng)
    }
  }
}

fn damage_piece(edit piece: Piece, edit rng: random.Rng) {
  if rng.below(4) == 0 {
    piece.verdict = :undecided
  } else if rng.below(2) == 0 {
    generators = piece.action.generators.map(matrix => damaged_matrix(matrix, edit rng))
    piece.action = Representation.new(generators) catch _ { return }
  } else if edit piece.verdict is :irreducible(proof) {
    damage_certificate(edit proof, edit rng)
  }
}

fn damage_certificate(edit proof: Certificate, edit rng: random.Rng) {
  match rng.below(if proof.steps.is_empty() { 3 } else { 6 }) {
    0 => proof.vector = damaged_matrix(proof.vector, edit rng)
    1 => proof.covector = damaged_matrix(proof.covector, edit rng)
    2 => damage_list(edit proof.polynomial, edit rng)
    3 => damage_list(edit proof.steps[0].left, edit rng)
    4 => damage_list(edit proof.steps[0].right, edit rng)
    else => damage_list(edit proof.steps[proof.steps.size - 1].added, edit rng)
  }
}

fn damage_list(edit entries: List<u8>, edit rng: random.Rng) {
  match rng.below(4) {
    0 => entries.truncate(rng.below(entries.size))
    1 => entries.push(u8(rng.below(3)))
    2 => entries[rng.below(entries.size)] = u8(rng.below(256))
    else => entries[rng.below(entries.size)] = u8(rng.below(4))
  }
}

// Changes one entry, or else the size or the field.
fn damaged_matrix(take matrix: Matrix, edit rng: random.Rng) -> Matrix {
  (field, rows, columns) = (matrix.field, matrix.rows, matrix.columns)
  match rng.below(6) {
    0 => return Matrix.zero(field, rng.below(rows + 2), rng.below(columns + 2))
    1 => return Matrix.zero(Field.all[rng.below(6)], rows, columns)
    else => matrix.set(rng.below(rows), rng.below(columns), rng.below(field.order))
  }

  matrix
}
