// Lemmas about finding a matrix's terms and sorting them, and what each stage leaves.
part of matrix

// Returns what one plane's word adds to an entry.
spec fn factor_of(field: Field, word: u64, plane: Int, at: Int) -> Int {
  claim if word == 0 or at < 0 or at >= word_width(field) { result == 0 }

  if field is :gf2 | :gf3 {
    return if has_bit(word, at) { plane + 1 } else { 0 }
  }

  if 0 <= at < 16 { Int((word >> (4 * at)) & 15) } else { 0 }
}

// The same, of one plane's block.
spec fn factor_in(field: Field, words: Block, plane: Int, at: Int) -> Int {
  opaque

  claim if at < 0 or at >= width_of(field) or words[lane_of(field, at)] == 0 { result == 0 }

  if field is :gf2 | :gf3 {
    return if bit_of(words, at) { plane + 1 } else { 0 }
  }

  nibble_of(words, at)
}

spec fn lane_of(field: Field, at: Int) -> Int {
  if field is :gf2 | :gf3 { at / 64 } else { at / 16 }
}

proof fn factors_of_lane(field: Field, words: Block, plane: Int, lane: Int) {
  spec first = if field is :gf2 | :gf3 { 64 * lane } else { 16 * lane }

  require 0 <= lane < 8

  claim every at in 0..word_width(field) {
    factor_of(field, words[lane], plane, at) == factor_in(field, words, plane, first + at)
  }
}

spec fn grouped(term: Int, row: Int, grouping: Grouping) -> (Int, Int) {
  if grouping is :by_rows { (row, term) } else { (term / 16, 16 * row + term % 16) }
}

// Returns the entry that some grouped terms give to a row and column.
spec fn weight_in(entries: [(Int, Int)], grouping: Grouping, row: Int, column: Int) -> Int {
  opaque

  entries.sum(entry => share_in(entry, grouping, row, column))
}

spec fn share_in(entry: (Int, Int), grouping: Grouping, row: Int, column: Int) -> Int {
  (group, index) = if grouping is :by_rows { (row, column) } else { (column, row) }
  if entry.0 == group { share_of(entry.1, index) } else { 0 }
}

// Says that these are the terms of the cells from the top of one strip up to a row of another.
spec fn Matrix.has_grouped(
  self,
  grouping: Grouping,
  entries: [(Int, Int)],
  first: Int,
  last: Int,
  bottom: Int,
) -> Bool {
  (every entry in entries { 0 < entry.1 % 16 < @field.order }) and every row: Size, column: Size {
    strip = strip_of(@field, column)
    weight_in(entries, grouping, row, column)
      == if first <= strip < last or (strip == last and row < bottom) {
        @entry(row, column)
      } else {
        0
      }
  }
}

proof fn row_is_grouped(
  matrix: Matrix,
  grouping: Grouping,
  found: [Grouped],
  terms: [Term],
  strip: Int,
  row: Size,
) {
  spec added = terms.map(term => grouped(term, row, grouping))

  require matrix.has_grouped(grouping, found, strip, strip, row), have_factors(matrix.field, terms)
  require every index: Size {
    weight(terms, index)
      == if strip_of(matrix.field, index) == strip { matrix.entry(row, index) } else { 0 }
  }

  claim matrix.has_grouped(grouping, found + added, strip, strip, row + 1)

  prove every y: Size, x: Size {
    weight_in(found + added, grouping, y, x)
      == weight_in(found, grouping, y, x) + if y == row { weight(terms, x) } else { 0 }
  } by {
    weight_of_row(added, terms, grouping, row, y, x)
  }
}

proof fn weight_of_row(
  added: [(Int, Int)],
  terms: [Term],
  grouping: Grouping,
  row: Size,
  y: Int,
  x: Int,
) {
  require added.size == terms.size,
    every at, term in terms { added[at] == grouped(term, row, grouping) }
  claim weight_in(added, grouping, y, x) == if y == row { weight(terms, x) } else { 0 }

  if terms.size > 0 {
    weight_of_row(added[..added.size - 1], terms[..terms.size - 1], grouping, row, y, x)
  }
}

proof fn strips_are_joined(
  matrix: Matrix,
  grouping: Grouping,
  all: [Grouped],
  added: [Grouped],
  strip: Size,
) {
  require matrix.has_grouped(grouping, all, 0, strip, 0),
    matrix.has_grouped(grouping, added, strip, strip, matrix.rows)
  claim matrix.has_grouped(grouping, all + added, 0, strip + 1, 0)
}

// Returns the terms that a group has among the first `count` entries.
spec fn of_group(entries: [Grouped], count: Int, group: Int) -> [Term] {
  decreases count
  claim group >= 0 or result.size == 0

  if count <= 0 or count > entries.size { return [] }
  earlier = of_group(entries, count - 1, group)
  if entries[count - 1].0 == group { earlier + [entries[count - 1].1] } else { earlier }
}

// Returns how many entries the earlier groups have.
spec fn count_below(entries: [Grouped], group: Int) -> Int {
  claim result >= 0

  if group <= 0 {
    0
  } else {
    count_below(entries, group - 1) + of_group(entries, entries.size, group - 1).size
  }
}

spec fn appear_at(terms: [Term], start: Int, some_terms: [Term]) -> Bool {
  opaque

  0 <= start
    and start + some_terms.size <= terms.size
    and terms[start..start + some_terms.size] == some_terms
}

proof fn groups_are_apart(entries: [Grouped], later: Int) {
  claim every group in 0..later {
    count_below(entries, group) + of_group(entries, entries.size, group).size
      <= count_below(entries, later)
  }

  if later > 0 { groups_are_apart(entries, later - 1) }
}

proof fn group_grows(entries: [Grouped], count: Int, group: Int) {
  require 0 <= count <= entries.size
  decreases entries.size - count
  claim of_group(entries, count, group).size <= of_group(entries, entries.size, group).size

  if count < entries.size { group_grows(entries, count + 1, group) }
}

proof fn term_is_placed(entries: [Grouped], before: [Term], after: [Term], done: Int, other: Size) {
  spec group = entries[done].0
  spec place = count_below(entries, group) + of_group(entries, done, group).size

  require 0 <= done < entries.size,
    place < before.size,
    after == before.with_item_at(place, entries[done].1)
  require appear_at(before, count_below(entries, other), of_group(entries, done, other))

  claim appear_at(after, count_below(entries, other), of_group(entries, done + 1, other))

  group_grows(entries, done + 1, group)
}

proof fn terms_of_group(matrix: Matrix, grouping: Grouping, entries: [Grouped], group: Size) {
  spec terms = of_group(entries, entries.size, group)

  require matrix.has_grouped(grouping, entries, 0, matrix.shape().strips(), 0)

  claim matrix.has_terms(grouping, group, terms)

  factors_of_group(matrix.field, entries, entries.size, group)
  prove every index: Size {
    weight(terms, index)
      == if grouping is :by_rows {
        weight_in(entries, grouping, group, index)
      } else {
        weight_in(entries, grouping, index, group)
      }
  } by {
    weight_of_group(entries, grouping, entries.size, group, index)
  }
}

proof fn factors_of_group(field: Field, entries: [Grouped], count: Int, group: Int) {
  require every entry in entries { 0 < entry.1 % 16 < field.order }
  claim have_factors(field, of_group(entries, count, group))

  if count > 0 { factors_of_group(field, entries, count - 1, group) }
}

proof fn weight_of_group(
  entries: [Grouped],
  grouping: Grouping,
  count: Int,
  group: Int,
  index: Int,
) {
  require 0 <= count <= entries.size
  claim weight(of_group(entries, count, group), index)
    == if grouping is :by_rows {
      weight_in(entries[..count], grouping, group, index)
    } else {
      weight_in(entries[..count], grouping, index, group)
    }

  if count > 0 { weight_of_group(entries, grouping, count - 1, group, index) }
}
