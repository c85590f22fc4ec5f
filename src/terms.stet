// Products that add a row of the right matrix for each entry of the left one that isn't zero.
part of matrix

simd fn Matrix.has_fewer_terms_than(self, limit: Int) -> Bool {
  if @rows * @columns < limit { return true }

  var total = 0
  for batch in @blocks.chunks(255 / 8) {
    var counts = [u8(0); 64]
    for words in batch {
      var marks = copy words
      if entry_bits(@field) == 4 {
        for lane in 0..8 { marks[lane] = nonzero_nibbles(marks[lane]) }
      }

      bytes = block.bytes_of(marks)
      for lane in 0..64 { counts[lane] += u8(bytes[lane].count_ones()) }
    }

    total += counts.sum(count => Int(count))
    if total >= limit { return false }
  }

  true
}

// A multiple of a row, as 16 times the row's index plus the factor.
type Term = Size

// The entries of a matrix that aren't zero. Row i's are `terms[starts[i]..starts[i + 1]]`.
type Terms { terms: List<Term>, starts: List<Size> }

fn Matrix.add_product_by_terms(edit self, window: Window, left: Terms, right: Matrix) {
  Terms { terms, starts } = left
  cost = Cost { of_cell: cost_of_term(@field) * (2 + terms.size / (starts.size - 1)) }
  @edit_bands(window, cost, (strip, top, edit cells, edit _scratch) => {
    add_terms(right.field, edit cells, terms, starts[top..], right.band(strip, 0, right.rows))
  })
}

table cost_of_term(field: Field) -> Int {
  :gf2 => 2
  :gf3 => 4
  else => 5
}

simd fn Matrix.terms(self) -> Terms {
  if @rows > 64 and @strips() > 2 { return @sparse_terms(:by_rows) }

  var terms = List<Term>(), starts = List<Size>.filled(@rows + 1, 0)
  terms.reserve(@rows + min(@rows, 8) * @columns)
  for row in 0..@rows {
    for strip in 0..@strips() {
      for plane, words in @band(strip, row, row + 1) {
        each_term(@field, words, strip, plane, term => terms.push(term))
      }
    }

    starts[row + 1] = terms.size
  }

  Terms { terms, starts }
}

type Grouping = by_rows | by_columns

// Returns the terms of a large matrix, or of its transpose. Most of the work is in passing over
// zeros, so this reads them in the order that they're stored, and sorts what it finds.
fn Matrix.sparse_terms(self, grouping: Grouping) -> Terms {
  found = parallel.filled_by(@strips(), strip => @terms_in_strip(strip, grouping))
  var starts = List<Size>.filled(2 + if grouping is :by_rows { @rows } else { @columns }, 0)
  for entries in found {
    for (group, _) in entries { starts[group + 2] += 1 }
  }

  for at in 1..starts.size { starts[at] += starts[at - 1] }
  var terms = List<Term>.filled(starts[starts.size - 1], 0)
  for entries in found {
    for (group, term) in entries {
      terms[starts[group + 1]] = term
      starts[group + 1] += 1
    }
  }

  starts.pop()
  Terms { terms, starts }
}

simd fn Matrix.terms_in_strip(self, strip: Size, grouping: Grouping) -> List<(Size, Term)> {
  var found = List<(Size, Term)>()
  shift = planes(@field) - 1
  for at, words in @band(strip, 0, @rows) {
    row = at >> shift
    each_term(@field, words, strip, at & shift, term => {
      found.push(if grouping is :by_rows { (row, term) } else { (term / 16, 16 * row + term % 16) })
    })
  }

  found
}

// A branch on each entry would often be mispredicted, so this goes from one set bit to the next.
inline fn each_term(field: Field, words: Block, strip: Size, plane: Size, visit: fn(Term)) {
  var lanes: u8 = 0
  for lane in 0..8 {
    lanes |= if words[lane] != 0 { u8(1) << lane } else { 0 }
  }

  while lanes != 0 {
    lane = lanes.trailing_zeros()
    lanes &= lanes - 1
    (word, first) = (words[lane], 16 * (8 * strip + lane) * word_width(field))
    if entry_bits(field) == 1 {
      each_bit(word, bit => visit(first + 16 * bit + plane + 1))
    } else {
      each_bit(nonzero_nibbles(word), bit => visit(first + 4 * bit + Int((word >> bit) & 15)))
    }
  }
}

inline fn each_bit(word: u64, visit: fn(Size)) {
  var rest = word
  while rest != 0 {
    visit(rest.trailing_zeros())
    rest &= rest - 1
  }
}

// Returns a 1 in place of each nibble that isn't zero.
inline fn nonzero_nibbles(word: u64) -> u64 {
  pairs = word | (word >> 2)
  (pairs | (pairs >> 1)) & 0x1111_1111_1111_1111
}

simd fn add_terms(field: Field, edit sums: [Block], terms: [Term], starts: [Size], right: [Block]) {
  match field {
    :gf2 => for row in 0..sums.size {
      var sum = sums[row]
      for term in terms[starts[row]..starts[row + 1]] { block.add_bits(edit sum, right[term / 16]) }
      sums[row] = sum
    }
    :gf3 => for row in 0..sums.size / 2 {
      var ones = sums[2 * row], twos = sums[2 * row + 1]
      for term in terms[starts[row]..starts[row + 1]] {
        at = term / 16 * 2 + term / 2 % 2
        block.add_trits(edit ones, edit twos, right[at], right[at ^ 1])
      }

      (sums[2 * row], sums[2 * row + 1]) = (ones, twos)
    }
    :gf5 | :gf7 | :gf11 | :gf13 => add_nibble_terms(field, edit sums, terms, starts, right)
  }
}

// With the sum so far, this many entries add up to at most 204.
const terms_in_a_byte = 16

inline fn add_nibble_terms(
  field: Field,
  edit sums: [Block],
  terms: [Term],
  starts: [Size],
  right: [Block],
) {
  remainders = Remainders(field)
  multiples = field.multiples()[..16]
  for row in 0..sums.size {
    var sum = sums[row]
    for batch in terms[starts[row]..starts[row + 1]].chunks(terms_in_a_byte) {
      var even = [u8(0); 64], odd = [u8(0); 64]
      for term in batch {
        add_images(edit even, edit odd, right[term / 16], multiples[term % 16])
      }

      add_images(edit even, edit odd, sum, multiples[1])
      sum = remainders.pack(even, odd, 12 * (terms_in_a_byte + 1))
    }

    sums[row] = sum
  }
}

inline fn add_images(edit even: Bytes, edit odd: Bytes, nibbles: Block, images: [u8; 16]) {
  bytes = block.bytes_of(nibbles)
  for lane in 0..64 {
    even[lane] = even[lane] +% images[Int(bytes[lane] & 15)]
    odd[lane] = odd[lane] +% images[Int(bytes[lane] >> 4)]
  }
}
