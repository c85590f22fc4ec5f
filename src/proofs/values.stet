// Lemmas about what terms add up to, and the sums that they speak of.
part of matrix

// Returns the sum of the numbers before `end`.
spec fn total(numbers: [Int], end: Int) -> Int {
  opaque

  claim if end <= 0 { result == 0 }
  claim if end >= numbers.size { result == numbers.sum() }

  numbers[..min(max(end, 0), numbers.size)].sum()
}

proof fn total_grows(numbers: [Int], end: Int) {
  claim total(numbers, end + 1) == total(numbers, end) + (numbers.get(end) else 0)
}

proof fn one_of_products(left: Matrix, right: Matrix, row: Int, column: Int, inner: Int) {
  claim (left.products(right, row, column).get(inner) else 0)
    == left.entry(row, inner) * right.entry(inner, column)
}

spec fn Terms.are_over(self, field: Field) -> Bool {
  every group in 0..@starts.size - 1 { have_factors(field, terms_at(@terms, @starts, group)) }
}

// Returns what a row's terms add up to in one of the right matrix's columns.
spec fn Terms.value(self, row: Int, right: Matrix, column: Int) -> Int {
  value_of(terms_at(@terms, @starts, row), right, column)
}

spec fn value_of(terms: [Term], right: Matrix, column: Int) -> Int {
  opaque

  claim if column >= right.columns { result == 0 }

  last = terms.last() else return 0
  value_of(terms[..terms.size - 1], right, column) + last % 16 * right.entry(last / 16, column)
}

// The same, of one strip's cells.
spec fn value_in(field: Field, terms: [Term], rows: [Block], at: Int) -> Int {
  opaque

  claim if terms.size == 0 { result == 0 }

  terms.sum(term => term % 16 * entry_in(field, rows, term / 16, at))
}

proof fn value_grows(field: Field, terms: [Term], done: Int, rows: [Block], at: Int) {
  require 0 <= done < terms.size
  claim value_in(field, terms[..done + 1], rows, at)
    == value_in(field, terms[..done], rows, at)
      + terms[done] % 16 * entry_in(field, rows, terms[done] / 16, at)
}

proof fn value_in_band(terms: [Term], right: Matrix, rows: [Block], strip: Int, at: Int) {
  require right.is_band(rows, strip, 0),
    count_of(right.field, rows) == right.rows,
    0 <= at < width_of(right.field)
  claim value_in(right.field, terms, rows, at)
    == value_of(terms, right, first_column(right.field, strip) + at)

  if terms.last() is some(last) {
    value_in_band(terms[..terms.size - 1], right, rows, strip, at)
  }
}

proof fn term_is_gained(
  field: Field,
  sum: Cell,
  before: Cell,
  start: Cell,
  terms: [Term],
  done: Int,
  rows: [Block],
) {
  require 0 <= done < terms.size,
    are_reduced(field, rows),
    has_gained(field, before, start, terms[..done], rows)
  require is_sum(field, sum, before, terms[done] % 16, cell_at(field, rows, terms[done] / 16))
  claim has_gained(field, sum, start, terms[..done + 1], rows)

  cell.cell_is_reduced(field, rows, terms[done] / 16)
  if is_reduced(field, start) {
    prove is_reduced(field, before)
    prove every at in 0..width_of(field) {
      entry_of(field, sum, at)
        == wrapped(field, entry_of(field, start, at) + value_in(field, terms[..done + 1], rows, at))
    } by {
      added = terms[done] % 16 * entry_in(field, rows, terms[done] / 16, at)
      sums_agree(
        field,
        entry_of(field, before, at),
        entry_of(field, start, at) + value_in(field, terms[..done], rows, at),
        added,
        added,
      )
    }
  }
}

proof fn batch_is_gained(
  field: Field,
  sum: Cell,
  before: Cell,
  start: Cell,
  terms: [Term],
  done: Int,
  end: Int,
  rows: [Block],
) {
  require 0 <= done <= end <= terms.size, has_gained(field, before, start, terms[..done], rows)
  require has_gained(field, sum, before, terms[done..end], rows)
  claim has_gained(field, sum, start, terms[..end], rows)

  if is_reduced(field, start) {
    prove is_reduced(field, before)
    prove every at in 0..width_of(field) {
      entry_of(field, sum, at)
        == wrapped(field, entry_of(field, start, at) + value_in(field, terms[..end], rows, at))
    } by {
      added = value_in(field, terms[done..end], rows, at)
      sums_agree(
        field,
        entry_of(field, before, at),
        entry_of(field, start, at) + value_in(field, terms[..done], rows, at),
        added,
        added,
      )
    }
  }
}

// Returns the sum of the first `end` rows' entries in a column, each times its weight in the terms.
spec fn weighted(terms: [Term], right: Matrix, column: Int, end: Int) -> Int {
  decreases end
  claim if terms.size == 0 { result == 0 }

  if end <= 0 {
    0
  } else {
    weighted(terms, right, column, end - 1) + weight(terms, end - 1) * right.entry(end - 1, column)
  }
}

// Terms can be added in any order.
proof fn value_is_weighted(terms: [Term], right: Matrix, column: Int) {
  claim value_of(terms, right, column) == weighted(terms, right, column, right.rows)

  if terms.size > 0 {
    value_is_weighted(terms[..terms.size - 1], right, column)
    last_term_is_weighted(terms, right, column, right.rows)
  }
}

proof fn last_term_is_weighted(terms: [Term], right: Matrix, column: Int, end: Int) {
  spec last = terms[terms.size - 1]

  require terms.size > 0
  decreases end

  claim weighted(terms, right, column, end)
    == weighted(terms[..terms.size - 1], right, column, end)
      + if last / 16 < end { last % 16 * right.entry(last / 16, column) } else { 0 }

  if end > 0 {
    last_term_is_weighted(terms, right, column, end - 1)
    multiply_both_sides(
      weight(terms, end - 1),
      weight(terms[..terms.size - 1], end - 1) + share_of(last, end - 1),
      right.entry(end - 1, column),
    )
  }
}

proof fn weighted_is_total(terms: [Term], right: Matrix, column: Int, products: [Int], end: Int) {
  require every inner in 0..end {
    (products.get(inner) else 0) == weight(terms, inner) * right.entry(inner, column)
  }

  decreases end
  claim weighted(terms, right, column, end) == total(products, end)

  if end > 0 { weighted_is_total(terms, right, column, products, end - 1) }
}

proof fn terms_make_product(all: Terms, left: Matrix, right: Matrix, row: Int, column: Int) {
  require all.are_of(left, :by_rows), left.columns == right.rows, 0 <= row < left.rows
  claim all.value(row, right, column) == total(left.products(right, row, column), left.columns)

  (terms, products) = (terms_at(all.terms, all.starts, row), left.products(right, row, column))

  value_is_weighted(terms, right, column)
  weighted_is_total(terms, right, column, products, left.columns)
}

proof fn terms_make_transpose(
  all: Terms,
  left: Matrix,
  right: Matrix,
  flipped: Matrix,
  column: Int,
  row: Int,
) {
  require all.are_of(right, :by_columns), flipped.rows == left.columns, 0 <= column < right.columns
  require every inner in 0..left.columns { flipped.entry(inner, row) == left.entry(row, inner) }
  claim all.value(column, flipped, row) == total(left.products(right, row, column), left.columns)

  (terms, products) = (terms_at(all.terms, all.starts, column), left.products(right, row, column))
  prove right.has_terms(:by_columns, column, terms)
  prove every inner in 0..left.columns {
    (products.get(inner) else 0) == weight(terms, inner) * flipped.entry(inner, row)
  } by {
    one_of_products(left, right, row, column, inner)
  }

  value_is_weighted(terms, flipped, row)
}
