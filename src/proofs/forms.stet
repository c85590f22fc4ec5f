// Lemmas that tie the matrices which `check` works out to the entries that its claims speak of.
part of decomposition

// Says that a matrix which has been worked out shows a piece.
spec fn has_piece(form: Matrix, pieces: [Piece], index: Int, generator: Int) -> Bool {
  opaque

  shows_piece(pieces, index, generator, (row, column) => form.entry(row, column))
}

proof fn form_is_schoolbook(found: Decomposition, generator: Matrix, images: Matrix, form: Matrix) {
  require images.is_product(found.basis, generator), form.is_product(images, found.inverse)
  claim every row in 0..form.rows, column in 0..form.columns {
    form.entry(row, column) == found.in_new_basis(generator, row, column)
  } by {
    sum_same(
      range_list(0, generator.columns),
      inner => images.entry(row, inner) * found.inverse.entry(inner, column),
      inner => found.basis.product_entry(generator, row, inner)
        * found.inverse.entry(inner, column),
    )
  }
}

proof fn form_reveals(found: Decomposition, original: Matrix, form: Matrix, generator: Int) {
  require every row in 0..total(found.pieces), column in 0..total(found.pieces) {
    form.entry(row, column) == found.in_new_basis(original, row, column)
  }

  claim found.reveals(original, generator)
    == every index in 0..found.pieces.size { has_piece(form, found.pieces, index, generator) }

  prove every index in 0..found.pieces.size {
    has_piece(form, found.pieces, index, generator) == found.shows(original, index, generator)
  } by {
    prove 0
      <= total(found.pieces[..index])
      <= total(found.pieces) - found.pieces[index].action.dimension
  }
}

pub proof fn picking_keeps_it_true(
  found: Decomposition,
  whole: Representation,
  places: [Int],
  picked: Decomposition,
  picked_whole: Representation,
) {
  require found.is_well_formed(whole), found.is_true_of(whole)
  require picked.is_picked_from(found, places), picked_whole.is_picked_from(whole, places)
  claim picked.is_well_formed(picked_whole) and picked.is_true_of(picked_whole)

  prove every at in 0..places.size { picked.reveals(picked_whole.generators[at], at) } by {
    picking_keeps_blocks(found, places, picked, whole.generators[places[at]], at)
  }
}

proof fn picking_keeps_blocks(
  found: Decomposition,
  places: [Int],
  picked: Decomposition,
  original: Matrix,
  at: Int,
) {
  require picked.is_picked_from(found, places), 0 <= at < places.size
  require found.reveals(original, places[at])
  claim picked.reveals(original, at)

  picking_keeps_totals(found, places, picked, found.pieces.size)
  prove every row: Int, column: Int {
    picked.in_new_basis(original, row, column) == found.in_new_basis(original, row, column)
  }

  prove every index in 0..found.pieces.size { picked.shows(original, index, at) } by {
    picking_keeps_totals(found, places, picked, index)
    prove found.shows(original, index, places[at])
    prove picked.pieces[index].action.generators[at]
      == found.pieces[index].action.generators[places[at]]
  }
}

proof fn picking_keeps_totals(
  found: Decomposition,
  places: [Int],
  picked: Decomposition,
  count: Int,
) {
  require picked.is_picked_from(found, places), 0 <= count <= found.pieces.size
  claim total(picked.pieces[..count]) == total(found.pieces[..count])

  if count > 0 { picking_keeps_totals(found, places, picked, count - 1) }
}
