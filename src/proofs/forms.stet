// Lemmas that tie the matrices which `check` works out to the entries that its claims speak of.
part of decomposition

// Says that a matrix which has been worked out shows a piece.
spec fn has_piece(form: Matrix, pieces: [Piece], index: Int, generator: Int) -> Bool {
  opaque

  shows_piece(pieces, index, generator, (row, column) => form.entry(row, column))
}

proof fn form_is_schoolbook(found: Decomposition, generator: Matrix, images: Matrix, form: Matrix) {
  require images.is_product(found.basis, generator), form.is_product(images, found.inverse)
  claim every row in 0..form.rows, column in 0..form.columns {
    form.entry(row, column) == found.in_new_basis(generator, row, column)
  } by {
    sum_same(
      range_list(0, generator.columns),
      inner => images.entry(row, inner) * found.inverse.entry(inner, column),
      inner => found.basis.product_entry(generator, row, inner)
        * found.inverse.entry(inner, column),
    )
  }
}

proof fn form_reveals(found: Decomposition, original: Matrix, form: Matrix, generator: Int) {
  require every row in 0..total(found.pieces), column in 0..total(found.pieces) {
    form.entry(row, column) == found.in_new_basis(original, row, column)
  }

  claim found.reveals(original, generator)
    == every index in 0..found.pieces.size { has_piece(form, found.pieces, index, generator) }

  prove every index in 0..found.pieces.size {
    has_piece(form, found.pieces, index, generator) == found.shows(original, index, generator)
  } by {
    prove 0
      <= total(found.pieces[..index])
      <= total(found.pieces) - found.pieces[index].action.dimension
  }
}
