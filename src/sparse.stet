// Products that add a row of the right matrix for each entry of the left one that isn't zero.
part of matrix

fn Matrix.add_product_by_terms(edit self, window: Window, left: Terms, right: Matrix) {
  Terms { terms, starts } = left
  cost = Cost { of_cell: cost_of_term(@field) * (2 + terms.size / (starts.size - 1)) }
  @edit_bands(window, cost, (strip, top, edit cells, edit _scratch) => {
    add_terms(right.field, edit cells, terms, starts[top..], right.band(strip, 0, right.rows))
  })
}

table cost_of_term(field: Field) -> Int {
  :gf2 => 2
  :gf3 => 4
  else => 5
}

simd fn add_terms(field: Field, edit sums: [Block], terms: [Term], starts: [Size], right: [Block]) {
  match field {
    :gf2 => for row in 0..sums.size {
      var sum = sums[row]
      for term in terms[starts[row]..starts[row + 1]] { block.add_bits(edit sum, right[term / 16]) }
      sums[row] = sum
    }
    :gf3 => for row in 0..sums.size / 2 {
      var ones = sums[2 * row], twos = sums[2 * row + 1]
      for term in terms[starts[row]..starts[row + 1]] {
        at = term / 16 * 2 + term / 2 % 2
        block.add_trits(edit ones, edit twos, right[at], right[at ^ 1])
      }

      (sums[2 * row], sums[2 * row + 1]) = (ones, twos)
    }
    :gf5 | :gf7 | :gf11 | :gf13 => add_nibble_terms(field, edit sums, terms, starts, right)
  }
}

// With the sum so far, this many entries add up to at most 204.
const terms_in_a_byte = 16

inline fn add_nibble_terms(
  field: Field,
  edit sums: [Block],
  terms: [Term],
  starts: [Size],
  right: [Block],
) {
  remainders = Remainders(field)
  multiples = field.multiples()[..16]
  for row in 0..sums.size {
    var sum = sums[row]
    for batch in terms[starts[row]..starts[row + 1]].chunks(terms_in_a_byte) {
      var even = [u8(0); 64], odd = [u8(0); 64]
      for term in batch {
        add_images(edit even, edit odd, right[term / 16], multiples[term % 16])
      }

      add_images(edit even, edit odd, sum, multiples[1])
      sum = remainders.pack(even, odd, 12 * (terms_in_a_byte + 1))
    }

    sums[row] = sum
  }
}

inline fn add_images(edit even: Bytes, edit odd: Bytes, nibbles: Block, images: [u8; 16]) {
  bytes = block.bytes_of(nibbles)
  for lane in 0..64 {
    even[lane] = even[lane] +% images[Int(bytes[lane] & 15)]
    odd[lane] = odd[lane] +% images[Int(bytes[lane] >> 4)]
  }
}
