// Products that add a row of the right matrix for each entry of the left one that isn't zero.
part of matrix

fn Matrix.add_product_by_terms(edit self, window: Window, left: Matrix, right: Matrix) {
  proved require @shape().inside(window).is_of_product(left, right)
  claim @has_added(old self, window, left, right, left.columns)

  terms = left.terms()
  @add_terms(window, terms, right)
  prove every row in 0..left.rows, column in 0..right.columns {
    terms.value(row, right, column) == total(left.products(right, row, column), left.columns)
  } by {
    terms_make_product(terms, left, right, row, column)
  }
}

// Returns the transpose of the product, by adding up columns.
fn Matrix.transposed_product(self, sparse: Matrix) -> Matrix {
  proved require sparse.field == @field, sparse.rows == @columns
  claim result.has_shape(@field, sparse.columns, @rows)
  claim every row in 0..sparse.columns, column in 0..@rows {
    result.entry(row, column) == wrapped(@field, total(@products(sparse, column, row), @columns))
  }

  (terms, columns) = (sparse.sparse_terms(:by_columns), @transposed())
  var product = Matrix.zero(@field, sparse.columns, @rows)
  product.add_terms(product.whole(), terms, columns)
  prove every row in 0..sparse.columns, column in 0..@rows {
    terms.value(row, columns, column) == total(@products(sparse, column, row), @columns)
  } by {
    terms_make_transpose(terms, self, sparse, columns, row, column)
  }

  product
}

fn Matrix.add_terms(edit self, window: Window, left: Terms, right: Matrix) {
  proved require @shape().inside(window) == Shape { ..right.shape(), rows: left.starts.size - 1 }
  proved require left.are_over(@field)
  claim every row in 0..@rows, column in 0..@columns {
    @entry(row, column)
      == if window.top <= row < window.bottom and column >= first_column(@field, window.strip) {
        wrapped(
          @field,
          (old self).entry(row, column)
            + left.value(row - window.top, right, column - first_column(@field, window.strip)),
        )
      } else {
        (old self).entry(row, column)
      }
  }

  cost = Cost { of_cell: cost_of_term(@field) * (2 + left.terms.size / (left.starts.size - 1)) }
  @apply(AddTerms { left, right }, window, cost)
}

table cost_of_term(field: Field) -> Int {
  :gf2 => 2
  :gf3 => 4
  else => 5
}

type AddTerms { left: read Terms, right: read Matrix }
  claim @left.are_over(@right.field)

AddTerms is Work {
  spec fn shape(self) -> Shape { Shape { ..@right.shape(), rows: @left.starts.size - 1 } }

  spec fn entry(self, row: Int, column: Int, before: Int) -> Int {
    wrapped(@right.field, before + @left.value(row, @right, column))
  }

  fn edit_band(self, strip: Size, top: Size, edit cells: [Block], edit _scratch: List<Block>) {
    (field, rows) = (@right.field, @right.band(strip, 0, @right.rows))
    add_terms_to_band(field, edit cells, @left, top, rows)
    prove every row in 0..count_of(field, cells), at in 0..width_of(field) {
      value_in(field, terms_at(@left.terms, @left.starts, top + row), rows, at)
        == @left.value(top + row, @right, first_column(field, strip) + at)
    } by {
      value_in_band(terms_at(@left.terms, @left.starts, top + row), @right, rows, strip, at)
    }
  }
}

simd fn add_terms_to_band(
  field: Field,
  edit sums: [Block],
  left: Terms,
  top: Size,
  right: [Block],
) {
  proved require left.are_over(field), are_reduced(field, right), right.size % planes(field) == 0
  claim if are_reduced(field, old sums) {
    every row in 0..count_of(field, sums), at in 0..width_of(field) {
      entry_in(field, sums, row, at) == wrapped(
        field,
        entry_in(field, old sums, row, at)
          + value_in(field, terms_at(left.terms, left.starts, top + row), right, at),
      )
    }
  } by {
    prove every row in 0..count_of(field, sums), at in 0..width_of(field) {
      entry_in(field, sums, row, at) == wrapped(
        field,
        entry_in(field, old sums, row, at)
          + value_in(field, terms_at(left.terms, left.starts, top + row), right, at),
      )
    } by {
      cell.cell_is_reduced(field, old sums, row)
      prove has_gained(
        field,
        cell_at(field, sums, row),
        cell_at(field, old sums, row),
        terms_at(left.terms, left.starts, top + row),
        right,
      )
    }
  }

  remainders = Remainders(field)
  for row in 0..sums.size / planes(field) {
    invariant every later in blocks_for(field, row)..sums.size { sums[later] == (old sums)[later] }
    invariant every done in 0..row {
      has_gained(
        field,
        cell_at(field, sums, done),
        cell_at(field, old sums, done),
        terms_at(left.terms, left.starts, top + done),
        right,
      )
    }

    terms = left.terms[left.starts[top + row]..left.starts[top + row + 1]]
    match field {
      :gf2 => sums[row] = plus_bit_terms(sums[row], terms, right)
      :gf3 => (sums[2 * row], sums[2 * row + 1]) =
        plus_trit_terms(sums[2 * row], sums[2 * row + 1], terms, right)
      :gf5 | :gf7 | :gf11 | :gf13 =>
        sums[row] = plus_nibble_terms(field, remainders, sums[row], terms, right)
    }
  }
}

// Says that `sum` is the cell plus these multiples of the rows.
spec fn has_gained(field: Field, sum: Cell, start: Cell, terms: [Term], rows: [Block]) -> Bool {
  opaque

  if is_reduced(field, start) {
    every at in 0..width_of(field) {
      entry_of(field, sum, at)
        == wrapped(field, entry_of(field, start, at) + value_in(field, terms, rows, at))
    }
  }
}

inline fn plus_bit_terms(start: Block, terms: [Term], right: [Block]) -> Block {
  proved require have_factors(:gf2, terms), are_reduced(:gf2, right)
  claim has_gained(:gf2, single(result), single(start), terms, right)

  var sum = start
  for done, term in terms {
    spec before = sum
    block.add_bits(edit sum, right[term / 16])
    proof term_is_gained(:gf2, single(sum), single(before), single(start), terms, done, right)
  }

  sum
}

inline fn plus_trit_terms(
  first: Block,
  last: Block,
  terms: [Term],
  right: [Block],
) -> (Block, Block) {
  spec start = Cell { first, last }

  proved require have_factors(:gf3, terms), are_reduced(:gf3, right), right.size % 2 == 0
  claim has_gained(:gf3, pair(result.0, result.1), start, terms, right)

  var ones = first, twos = last
  for done, term in terms {
    invariant has_gained(:gf3, pair(ones, twos), start, terms[..done], right)

    // Doubling swaps the planes.
    (at, is_doubled) = (term / 16 * 2, term / 2 % 2)
    spec before = pair(ones, twos)
    block.add_trits(edit ones, edit twos, right[at + is_doubled], right[at + 1 - is_doubled])
    proof term_is_gained(:gf3, pair(ones, twos), before, start, terms, done, right)
  }

  (ones, twos)
}

// With the sum so far, this many entries add up to at most 204.
const terms_in_a_byte = 16

inline fn plus_nibble_terms(
  field: Field,
  remainders: Remainders,
  start: Block,
  terms: [Term],
  right: [Block],
) -> Block {
  proved require field.order > 3, remainders.is_for(field)
  claim has_gained(field, single(result), single(start), terms, right)

  var sum = start, done = 0
  while done < terms.size {
    end = min(done + terms_in_a_byte, terms.size)
    spec before = sum
    sum = plus_nibble_batch(field, remainders, sum, terms[done..end], right)
    proof batch_is_gained(
      field,
      single(sum),
      single(before),
      single(start),
      terms,
      done,
      end,
      right,
    )
    done = end
  }

  sum
}

inline fn plus_nibble_batch(
  field: Field,
  remainders: Remainders,
  start: Block,
  terms: [Term],
  right: [Block],
) -> Block {
  proved require field.order > 3, remainders.is_for(field), terms.size <= terms_in_a_byte
  claim has_gained(field, single(result), single(start), terms, right)

  multiples = field.multiples()[..16]
  var even = [u8(0); 64], odd = [u8(0); 64]
  add_images(edit even, edit odd, start, multiples[1])
  for done, term in terms {
    invariant every at in 0..128 { sum_at(even, odd, at) <= 12 * (done + 1) }
    invariant every at in 0..128 {
      wrapped(field, sum_at(even, odd, at))
        == wrapped(field, nibble_of(start, at) + value_in(field, terms[..done], right, at))
    }

    spec before = (even, odd)
    add_images(edit even, edit odd, right[term / 16], multiples[term % 16])
    prove every at in 0..128 {
      sum_at(even, odd, at)
        == sum_at(before.0, before.1, at)
          + wrapped(field, term % 16 * entry_in(field, right, term / 16, at))
    } by {
      prove entry_in(field, right, term / 16, at) == nibble_of(right[term / 16], at)
    }

    prove every at in 0..128 {
      wrapped(field, sum_at(even, odd, at))
        == wrapped(field, nibble_of(start, at) + value_in(field, terms[..done + 1], right, at))
    } by {
      added = term % 16 * entry_in(field, right, term / 16, at)
      value_grows(field, terms, done, right, at)
      sums_agree(
        field,
        sum_at(before.0, before.1, at),
        nibble_of(start, at) + value_in(field, terms[..done], right, at),
        wrapped(field, added),
        added,
      )
    }
  }

  remainders.pack(even, odd, 12 * (terms_in_a_byte + 1))
}

inline fn add_images(edit even: Bytes, edit odd: Bytes, nibbles: Block, images: [u8; 16]) {
  claim every at in 0..128 {
    sum_at(even, odd, at) == (sum_at(old even, old odd, at) + images[nibble_of(nibbles, at)]) % 256
  }

  bytes = block.bytes_of(nibbles)
  for lane in 0..64 {
    even[lane] = even[lane] +% images[Int(bytes[lane] & 15)]
    odd[lane] = odd[lane] +% images[Int(bytes[lane] >> 4)]
  }
}
