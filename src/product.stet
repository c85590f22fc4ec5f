// Matrix products. A thin or sparse left matrix is multiplied term by term, and any other by
// tables.
part of matrix

pub fn Matrix.times(self, right: Matrix) -> Matrix {
  require right.field == @field, right.rows == @columns
  claim result.has_shape(@field, @rows, right.columns)

  var product = Matrix.zero(@field, @rows, right.columns)
  product.add_product(self, right)
  product
}

// Returns the first `count` rows of `start`, `start * self`, `start * self^2` and so on.
internal fn Matrix.orbit(self, take start: Matrix, count: Int) -> Matrix {
  require start.rows > 0

  var rows = Matrix.zero(@field, count, @columns)
  for top in 0..count by start.rows {
    if top + start.rows > count { start = start.row_range(0, count - top) }
    if top > 0 { start = start.times(self) }
    rows.put_window(Window { strip: 0, top, bottom: top + start.rows }, start)
  }

  rows
}

internal fn Matrix.add_product(edit self, left: Matrix, right: Matrix) {
  require left.has_shape(@field, @rows, right.rows), right.has_shape(@field, left.columns, @columns)

  @add_product_in(@whole(), left, right)
}

fn Matrix.add_product_in(edit self, window: Window, left: Matrix, right: Matrix) {
  if left.blocks.is_empty() or right.blocks.is_empty() { return }
  tiling = tiling_for(@field, left.rows, left.columns)

  // Listing a term takes time too, and much more memory than its entry did.
  strips = right.strips()
  affordable =
    strips * tiling.cost_of_strip(left.rows, left.columns) / (strips * cost_of_term(@field) + 4)
  if left.has_fewer_terms_than(min(affordable, 32 * (left.rows + left.columns))) {
    @add_product_by_terms(window, left, right)
  } else {
    @add_product_by_tables(window, left, right, tiling)
  }
}

simd fn Matrix.has_fewer_terms_than(self, limit: Int) -> Bool {
  if @rows * @columns < limit { return true }

  var total = 0
  for batch in @blocks.chunks(32) {
    var counts = [0; 8]
    for words in batch {
      var marks = copy words
      if entry_bits(@field) == 4 {
        for lane in 0..8 { marks[lane] = nonzero_nibbles(marks[lane]) }
      }

      for lane in 0..8 { counts[lane] += marks[lane].count_ones() }
    }

    total += counts.sum()
    if total >= limit { return false }
  }

  true
}

// A multiple of a row.
type Term { row: Size, factor: u8 }

// The entries of a matrix that aren't zero. Row i's are `terms[starts[i]..starts[i + 1]]`.
type Terms { terms: List<Term>, starts: List<Size> }

// Adds a row of the right matrix for each entry of the left one that isn't zero.
fn Matrix.add_product_by_terms(edit self, window: Window, left: Matrix, right: Matrix) {
  Terms { terms, starts } = left.terms()
  cost = Cost { of_cell: 2 + cost_of_term(@field) * terms.size / left.rows }
  @edit_bands(window, cost, (strip, top, edit cells, edit _scratch) => {
    add_terms(right.field, edit cells, terms, starts[top..], right.band(strip, 0, right.rows))
  })
}

table cost_of_term(field: Field) -> Int {
  :gf2 => 2
  :gf3 => 4
  else => 4
}

simd fn Matrix.terms(self) -> Terms {
  var terms = List<Term>(), starts = List<Size>.filled(@rows + 1, 0)
  for row in 0..@rows {
    for strip in 0..@strips() {
      for plane, words in @band(strip, row, row + 1) {
        if block.is_zero_block(words) { continue }
        for lane, word in words {
          first = (8 * strip + lane) * word_width(@field)
          if entry_bits(@field) == 1 {
            push_bits(edit terms, word, first, u8(plane + 1))
          } else {
            push_nibbles(edit terms, word, first)
          }
        }
      }
    }

    starts[row + 1] = terms.size
  }

  Terms { terms, starts }
}

// A branch on each entry would often be mispredicted, so these two go from one set bit to the next.
inline fn push_bits(edit terms: List<Term>, word: u64, first: Size, factor: u8) {
  var rest = word
  while rest != 0 {
    terms.push(Term { row: first + rest.trailing_zeros(), factor })
    rest &= rest - 1
  }
}

inline fn push_nibbles(edit terms: List<Term>, word: u64, first: Size) {
  var rest = nonzero_nibbles(word)
  while rest != 0 {
    bit = rest.trailing_zeros()
    terms.push(Term { row: first + bit / 4, factor: u8((word >> bit) & 15) })
    rest &= rest - 1
  }
}

// Returns a 1 in place of each nibble that isn't zero.
inline fn nonzero_nibbles(word: u64) -> u64 {
  pairs = word | (word >> 2)
  (pairs | (pairs >> 1)) & 0x1111_1111_1111_1111
}

simd fn add_terms(field: Field, edit sums: [Block], terms: [Term], starts: [Size], right: [Block]) {
  match field {
    :gf2 => for row in 0..sums.size {
      var sum = sums[row]
      for term in terms[starts[row]..starts[row + 1]] { block.add_bits(edit sum, right[term.row]) }
      sums[row] = sum
    }
    :gf3 => for row in 0..sums.size / 2 {
      var ones = sums[2 * row], twos = sums[2 * row + 1]
      for term in terms[starts[row]..starts[row + 1]] {
        at = 2 * term.row + term.factor - 1
        block.add_trits(edit ones, edit twos, right[at], right[at ^ 1])
      }

      (sums[2 * row], sums[2 * row + 1]) = (ones, twos)
    }
    :gf5 | :gf7 | :gf11 | :gf13 => add_nibble_terms(field, edit sums, terms, starts, right)
  }
}

// With the sum so far, this many entries add up to at most 204.
const terms_in_a_byte = 16

inline fn add_nibble_terms(
  field: Field,
  edit sums: [Block],
  terms: [Term],
  starts: [Size],
  right: [Block],
) {
  remainders = Remainders(field)
  multiples = field.multiples()
  for row in 0..sums.size {
    var sum = sums[row]
    for batch in terms[starts[row]..starts[row + 1]].chunks(terms_in_a_byte) {
      var even = [u8(0); 64], odd = [u8(0); 64]
      for term in batch {
        add_images(edit even, edit odd, right[term.row], multiples[term.factor])
      }

      add_images(edit even, edit odd, sum, multiples[1])
      sum = remainders.pack(even, odd, 12 * (terms_in_a_byte + 1))
    }

    sums[row] = sum
  }
}

inline fn add_images(edit even: Bytes, edit odd: Bytes, nibbles: Block, images: [u8; 16]) {
  bytes = block.bytes_of(nibbles)
  for lane in 0..64 {
    even[lane] = even[lane] +% images[Int(bytes[lane] & 15)]
    odd[lane] = odd[lane] +% images[Int(bytes[lane] >> 4)]
  }
}
