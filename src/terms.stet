// Lists the entries of a matrix that aren't zero, for the products in sparse.stet.
part of matrix

// This only decides which method a product takes.
simd fn Matrix.has_fewer_terms_than(self, limit: Int) -> Bool {
  if @rows * @columns < limit { return true }

  var total = 0
  for batch in @blocks.chunks(255 / 8) {
    var counts = [u8(0); 64]
    for words in batch {
      var marks = copy words
      if entry_bits(@field) == 4 {
        for lane in 0..8 { marks[lane] = nonzero_nibbles(marks[lane]) }
      }

      bytes = block.bytes_of(marks)
      for lane in 0..64 { counts[lane] += u8(bytes[lane].count_ones()) }
    }

    total += counts.sum(count => Int(count))
    if total >= limit { return false }
  }

  true
}

// A multiple of a row, as 16 times the row's index plus the factor.
type Term = Size

// The entries of a matrix that aren't zero. Row i's are `terms[starts[i]..starts[i + 1]]`.
type Terms { terms: List<Term>, starts: List<Size> }

// Says that these are the terms of the matrix, or of its transpose.
spec fn Terms.are_of(self, matrix: Matrix, grouping: Grouping) -> Bool {
  groups = if grouping is :by_rows { matrix.rows } else { matrix.columns }
  @starts.size == groups + 1 and @are_over(matrix.field) and every group in 0..groups {
    matrix.has_terms(grouping, group, terms_at(@terms, @starts, group))
  }
}

spec fn Matrix.has_terms(self, grouping: Grouping, group: Int, terms: [Term]) -> Bool {
  opaque

  have_factors(@field, terms) and every index: Size {
    weight(terms, index)
      == if grouping is :by_rows { @entry(group, index) } else { @entry(index, group) }
  }
}

spec fn terms_at(terms: [Term], starts: [Size], group: Int) -> [Term] {
  if 0 <= group < starts.size - 1 and starts[group] <= starts[group + 1] <= terms.size {
    terms[starts[group]..starts[group + 1]]
  } else {
    []
  }
}

spec fn have_factors(field: Field, terms: [Term]) -> Bool {
  every term in terms { 0 < term % 16 < field.order }
}

// Returns how many times the terms take the row with this index.
spec fn weight(terms: [Term], index: Int) -> Int {
  opaque

  terms.sum(term => share_of(term, index))
}

spec fn share_of(term: Int, index: Int) -> Int {
  if term / 16 == index { term % 16 } else { 0 }
}

simd fn Matrix.terms(self) -> Terms {
  claim result.are_of(self, :by_rows)

  if @rows > 64 and @strips() > 2 { return @sparse_terms(:by_rows) }

  var terms = List<Term>(), own = List<Term>(), starts = List<Size>.filled(@rows + 1, 0)
  terms.reserve(@rows + min(@rows, 8) * @columns)
  own.reserve(@columns)
  for row in 0..@rows {
    invariant starts[row] == terms.size
      and every done in 0..row { starts[done] <= starts[done + 1] <= terms.size }
    invariant every done in 0..row { @has_terms(:by_rows, done, terms_at(terms, starts, done)) }

    @list_terms(row, 0, @strips(), edit own)
    terms.extend(own)
    starts[row + 1] = terms.size
  }

  Terms { terms, starts }
}

// Replaces the terms with those that a row has in the strips `first..end`.
inline fn Matrix.list_terms(self, row: Size, first: Size, end: Size, edit terms: List<Term>) {
  claim have_factors(@field, terms)
  claim every index: Size {
    weight(terms, index)
      == if first <= strip_of(@field, index) < end { @entry(row, index) } else { 0 }
  }

  terms.clear()
  for strip in first..end {
    // The terms so far spell out the row's entries in the earlier strips, and nothing else.
    invariant have_factors(@field, terms)
    invariant every index: Size {
      weight(terms, index)
        == if first <= strip_of(@field, index) < strip { @entry(row, index) } else { 0 }
    }

    push_terms(edit terms, @field, @band(strip, row, row + 1), strip)
  }
}

inline fn push_terms(edit terms: List<Term>, field: Field, cell: [Block], strip: Size) {
  proved require cell.size == planes(field), are_reduced(field, cell), have_factors(field, terms)
  claim have_factors(field, terms)
  claim every index: Size {
    weight(terms, index)
      == weight(old terms, index)
        + if strip_of(field, index) == strip {
          entry_in(field, cell, 0, index - first_column(field, strip))
        } else {
          0
        }
  }

  push_plane(edit terms, field, cell[0], strip, 0)
  if field is :gf3 { push_plane(edit terms, field, cell[1], strip, 1) }
}

// A branch on each entry would often be mispredicted, so this goes from one set bit to the next.
inline fn push_plane(edit terms: List<Term>, field: Field, words: Block, strip: Size, plane: Size) {
  spec first = first_column(field, strip)

  proved require have_factors(field, terms), plane < planes(field)
  proved require every at in 0..width_of(field) { factor_in(field, words, plane, at) < field.order }
  claim have_factors(field, terms)
  claim every index: Size {
    weight(terms, index) == weight(old terms, index) + factor_in(field, words, plane, index - first)
  }

  var lanes = nonzero_lanes(words)
  while lanes != 0 {
    invariant every index: Size {
      weight(terms, index)
        == weight(old terms, index)
          + if has_bit(lanes, lane_of(field, index - first)) {
            0
          } else {
            factor_in(field, words, plane, index - first)
          }
    }

    lane = take_lowest_bit(edit lanes)
    proof factors_of_lane(field, words, plane, lane)
    push_word(edit terms, field, words[lane], (8 * strip + lane) * word_width(field), plane)
  }
}

inline fn nonzero_lanes(words: Block) -> u64 {
  claim result < 256 and every lane in 0..8 { has_bit(result, lane) == (words[lane] != 0) }

  var lanes: u8 = 0
  for lane in 0..8 {
    lanes |= if words[lane] != 0 { u8(1) << lane } else { 0 }
  }

  lanes
}

inline fn push_word(edit terms: List<Term>, field: Field, word: u64, first: Size, plane: Size) {
  proved require have_factors(field, terms), plane < planes(field)
  proved require every at in 0..word_width(field) {
    factor_of(field, word, plane, at) < field.order
  }

  claim have_factors(field, terms)
  claim every index: Size {
    weight(terms, index) == weight(old terms, index) + factor_of(field, word, plane, index - first)
  }

  if entry_bits(field) == 1 {
    var rest = word
    while rest != 0 {
      invariant every index: Size {
        weight(terms, index) + factor_of(field, rest, plane, index - first)
          == weight(old terms, index) + factor_of(field, word, plane, index - first)
      }

      push_term(edit terms, first + take_lowest_bit(edit rest), plane + 1)
    }
  } else {
    var rest = nonzero_nibbles(word)
    while rest != 0 {
      invariant every bit in 0..64 {
        if has_bit(rest, bit) { bit % 4 == 0 and factor_of(field, word, plane, bit / 4) > 0 }
      }

      invariant every index: Size {
        weight(terms, index)
          == weight(old terms, index)
            + if has_bit(rest, 4 * (index - first)) {
              0
            } else {
              factor_of(field, word, plane, index - first)
            }
      }

      bit = take_lowest_bit(edit rest)
      push_term(edit terms, first + bit / 4, Int((word >> bit) & 15))
    }
  }
}

inline fn push_term(edit terms: List<Term>, row: Size, factor: Size) {
  proved require factor < 16
  claim terms == old terms + [16 * row + factor]
  claim every index: Size {
    weight(terms, index) == weight(old terms, index) + if index == row { factor } else { 0 }
  }

  terms.push(16 * row + factor)
}

// Clears a word's lowest set bit, and returns its place.
inline fn take_lowest_bit(edit word: u64) -> Size {
  require word != 0
  claim has_bit(old word, result) and word < old word and (old word >= 256 or result < 8) by bits
  claim every at in 0..64 {
    has_bit(word, at) == (has_bit(old word, at) and at != result)
  } by bits

  lowest = word.trailing_zeros()
  word &= word - 1
  lowest
}

// Returns a 1 in place of each nibble that isn't zero.
inline fn nonzero_nibbles(word: u64) -> u64 {
  claim every bit in 0..64 {
    has_bit(result, bit) == (bit % 4 == 0 and (word >> bit) & 15 != 0)
  } by bits

  pairs = word | (word >> 2)
  (pairs | (pairs >> 1)) & 0x1111_1111_1111_1111
}

type Grouping = by_rows | by_columns

// A term, and the row or column that it belongs to.
type Grouped = (Size, Term)

// Returns the terms of a large matrix, or of its transpose. Most of the work is in passing over
// zeros, so this reads them in the order that they're stored, and sorts what it finds.
fn Matrix.sparse_terms(self, grouping: Grouping) -> Terms {
  claim result.are_of(self, grouping)

  found = parallel.filled_by(@strips(), strip => @terms_in_strip(strip, grouping))
  var all = List<Grouped>()
  all.reserve_exact(found.sum(entries => entries.size))
  for strip, entries in found {
    proof strips_are_joined(self, grouping, all, entries, strip)
    all.extend(entries)
  }

  groups = if grouping is :by_rows { @rows } else { @columns }
  prove every group in 0..groups {
    @has_terms(grouping, group, of_group(all, all.size, group))
  } by {
    terms_of_group(self, grouping, all, group)
  }

  sorted_by_group(all, groups)
}

simd fn Matrix.terms_in_strip(self, strip: Size, grouping: Grouping) -> List<Grouped> {
  claim @has_grouped(grouping, result, strip, strip, @rows)

  (cells, plane_count) = (@band(strip, 0, @rows), planes(@field))
  var found = List<Grouped>(), own = List<Term>()
  for row in 0..@rows {
    invariant @has_grouped(grouping, found, strip, strip, row)

    own.clear()
    proof entries_of_part(@field, cells, row, row + 1)
    push_terms(edit own, @field, cells[row * plane_count..(row + 1) * plane_count], strip)
    proof row_is_grouped(self, grouping, found, own, strip, row)
    push_grouped(edit found, own, row, grouping)
  }

  found
}

inline fn push_grouped(edit found: List<Grouped>, terms: [Term], row: Size, grouping: Grouping) {
  claim found == old found + terms.map(term => grouped(term, row, grouping))

  for term in terms {
    found.push(if grouping is :by_rows { (row, term) } else { (term / 16, 16 * row + term % 16) })
  }
}

// This is a counting sort.
fn sorted_by_group(entries: [Grouped], groups: Size) -> Terms {
  claim result.starts.size == groups + 1
  claim every group in 0..groups {
    terms_at(result.terms, result.starts, group) == of_group(entries, entries.size, group)
  }

  var starts = group_starts(entries, groups)
  var terms = List<Term>.filled(starts[groups + 1], 0)
  proof groups_are_apart(entries, groups)
  for done, (group, term) in entries {
    invariant starts[0] == 0 and terms.size == count_below(entries, groups)
    invariant every other in 0..groups {
      starts[other + 1] == count_below(entries, other) + of_group(entries, done, other).size
    }

    invariant every other in 0..groups {
      appear_at(terms, count_below(entries, other), of_group(entries, done, other))
    }

    spec before = terms
    terms[starts[group + 1]] = term
    prove every other in 0..groups {
      appear_at(terms, count_below(entries, other), of_group(entries, done + 1, other))
    } by {
      term_is_placed(entries, before, terms, done, other)
    }

    starts[group + 1] += 1
  }

  starts.pop()

  Terms { terms, starts }
}

// Returns a zero, and then where each group starts, and then where the last ends.
fn group_starts(entries: [Grouped], groups: Size) -> List<Size> {
  claim every entry in entries { entry.0 < groups }
  claim result.size == groups + 2
    and every at, start in result { start == count_below(entries, at - 1) }

  var starts = List<Size>.filled(groups + 2, 0)
  for (group, _) in entries { starts[group + 2] += 1 }

  for next in 1..starts.size {
    invariant every at, start in starts {
      start
        == if at < next {
          count_below(entries, at - 1)
        } else {
          of_group(entries, entries.size, at - 2).size
        }
    }

    starts[next] += starts[next - 1]
  }

  starts
}
