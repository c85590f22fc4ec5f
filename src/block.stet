// Arithmetic on packed entries, 64 bytes at a time.
//
// A *cell* holds some adjacent entries of a row, lowest bits first.
// - In GF(2) it's one block, of 512 bits.
// - In GF(3) it's two blocks, or *planes*, of 512 bits. The first marks the 1s, and the second the
//   2s.
// - Otherwise it's one block, of 128 nibbles.
part proofs/blocks

import ./cell {
  Cell, are_below, bit_of, cell_at, count_of, entry_of, is_reduced, is_sum, nibble_of, pair, single,
  trit_of, width_of, wrapped, zero_cell,
}
import ./field { Field, step_down }

pub type Block = [u64; 8]
pub type Bytes = [u8; 64]

pub const zero_block: Block = [u64(0); 8]

pub inline fn planes(field: Field) -> Int {
  if field is :gf3 { 2 } else { 1 }
}

// Returns how many bits an entry takes in each plane.
pub inline fn entry_bits(field: Field) -> Int {
  if field is :gf2 | :gf3 { 1 } else { 4 }
}

// In vector code, this and `block_of` cost nothing.
pub inline fn bytes_of(block: Block) -> Bytes {
  claim are_bytes_of(result, block)

  var bytes = [u8(0); 64]
  for lane in 0..8 { bytes.store_le64(8 * lane, block[lane]) }
  bytes
}

pub inline fn block_of(bytes: Bytes) -> Block {
  claim are_bytes_of(bytes, result)

  var block = zero_block
  for lane in 0..8 { block[lane] = bytes.load_le64(8 * lane) }
  block
}

pub inline fn is_zero_block(block: Block) -> Bool {
  claim result == (block == zero_block)

  var bits: u64 = 0
  for lane in 0..8 { bits |= block[lane] }
  bits == 0
}

pub simd fn are_zero(blocks: [Block]) -> Bool {
  claim result == every block in blocks { block == zero_block }

  for block in blocks {
    if not is_zero_block(block) { return false }
  }

  true
}

pub inline fn add_bits(edit sum: Block, added: Block) {
  claim is_sum(:gf2, single(sum), single(old sum), 1, single(added))
  claim every at in 0..512 {
    bit_of(sum, at) == (bit_of(old sum, at) != bit_of(added, at))
  }

  for lane in 0..8 { sum[lane] ^= added[lane] }
}

pub inline fn add_trits(edit ones: Block, edit twos: Block, added_ones: Block, added_twos: Block) {
  claim every at in 0..512 {
    if trit_of(old ones, old twos, at) < 3 and trit_of(added_ones, added_twos, at) < 3 {
      trit_of(ones, twos, at)
        == (trit_of(old ones, old twos, at) + trit_of(added_ones, added_twos, at)) % 3
    }
  }

  claim is_sum(
    :gf3,
    pair(ones, twos),
    pair(old ones, old twos),
    1,
    pair(added_ones, added_twos),
  ) by {
    trits_are_summed(pair(ones, twos), pair(old ones, old twos), 1, pair(added_ones, added_twos))
  }

  for lane in 0..8 {
    invariant every other in 0..8 {
      (one, two, up, down) =
        ((old ones)[other], (old twos)[other], added_ones[other], added_twos[other])
      (ones[other], twos[other])
        == if other < lane {
          (ones_of_sum(one, two, up, down), ones_of_sum(two, one, down, up))
        } else {
          (one, two)
        }
    }

    (one, two, up, down) = (ones[lane], twos[lane], added_ones[lane], added_twos[lane])
    (ones[lane], twos[lane]) = (ones_of_sum(one, two, up, down), ones_of_sum(two, one, down, up))
  }
}

// With the planes of both swapped, this gives the sum's 2s.
inline fn ones_of_sum(one: u64, two: u64, up: u64, down: u64) -> u64 {
  claim every at in 0..64 {
    has_bit(result, at)
      == if has_bit(down, at) {
        has_bit(two, at)
      } else {
        has_bit(one, at) != has_bit(up, at) and not has_bit(two, at)
      }
  } by bits

  (down & two) | (~down & ((one ^ up) & ~two))
}

pub inline fn add_nibbles(a: Block, b: Block, order: u8) -> Block {
  claim if order < 16 and are_below(a, order) and are_below(b, order) {
    every at in 0..128 {
      nibble_of(result, at) == stepped(nibble_of(a, at) + nibble_of(b, at), order)
    }
  }

  (left, right) = (bytes_of(a), bytes_of(b))
  var sum = [u8(0); 64]
  for lane in 0..64 { sum[lane] = add_two_nibbles(left[lane], right[lane], order) }
  prove if are_below(a, order) and are_below(b, order) {
    every lane in 0..64 {
      are_both_below(left[lane], order) and are_both_below(right[lane], order)
    }
  } by {
    bytes_are_below(left, a, order)
    bytes_are_below(right, b, order)
  }

  block_of(sum)
}

// A nibble's sum may carry into the next, or out of the byte, but taking the order off undoes that.
inline fn add_two_nibbles(left: u8, right: u8, order: u8) -> u8 {
  claim if order < 16 and are_both_below(left, order) and are_both_below(right, order) {
    result % 16 == stepped(left % 16 + right % 16, order)
      and result / 16 == stepped(left / 16 + right / 16, order)
  }

  high_order = order <<% 4
  var both = left +% right
  both = if (left & 15) >= order -% (right & 15) { both -% order } else { both }
  if left >= high_order -% (right & 0xf0) { both -% high_order } else { both }
}

pub inline fn two_nibbles(low: u8, high: u8) -> u8 {
  claim if low < 16 and high < 16 { result == low + 16 * high }

  low | (high <<% 4)
}

// Replaces each nibble with its entry in a table, such as one from `Field.multiples`.
pub inline fn map_nibbles(block: Block, images: [u8; 16]) -> Block {
  claim if images.all(image => image < 16) {
    every at in 0..128 { nibble_of(result, at) == images[nibble_of(block, at)] }
  }

  var bytes = bytes_of(block)
  for lane in 0..64 {
    bytes[lane] = images[Int(bytes[lane] & 15)] | (images[Int(bytes[lane] >> 4)] <<% 4)
  }

  block_of(bytes)
}

pub inline fn scaled_nibbles(field: Field, nibbles: Block, factor: Size) -> Block {
  claim if field.order > 3 {
    is_sum(field, single(result), zero_cell(), factor, single(nibbles))
  }

  map_nibbles(nibbles, field.multiples()[factor])
}

// What vector code needs to take bytes to their remainders.
pub type Remainders {
  // The largest multiple of the order that's below 64.
  step: u8,
  of_small: Bytes,
  // The same remainders, as high nibbles.
  raised: Bytes,
} where step < 64

const remainders: List<Remainders> = Field.all.map(field => {
  var of_small = [u8(0); 64], raised = [u8(0); 64]
  for small in 0..64 {
    (of_small[small], raised[small]) = (field.reduce(small), 16 * field.reduce(small))
  }

  Remainders { step: 63 - 63 % field.order, of_small, raised }
})

pub inline fn Remainders.new(field: Field) -> Remainders {
  claim result.is_for(field)

  remainders[Int(field)]
}

pub spec fn Remainders.is_for(self, field: Field) -> Bool {
  opaque

  @step == 63 - 63 % field.order and every small in 0..64 {
    @of_small[small] == small % field.order and @raised[small] == 16 * (small % field.order)
  }
}

pub inline fn Remainders.reduce(self, byte: u8) -> u8 {
  claim every field: Field {
    if @is_for(field) { result == wrapped(field, byte) }
  }

  @of_small[@below_64(byte, 255)]
}

// Takes multiples of the order off a byte that's at most `most`. A step is at least 52.
inline fn Remainders.below_64(self, byte: u8, most: Int) -> Int {
  claim 0 <= result < 64
  claim every field: Field {
    if @is_for(field) and byte <= most {
      @of_small[result] == wrapped(field, byte) and @raised[result] == 16 * wrapped(field, byte)
    }
  } by {
    cases field
  }

  var rest = byte
  if most >= 208 { rest = step_down(rest, 4 * @step) }
  if most >= 104 { rest = step_down(rest, 2 * @step) }
  Int(step_down(rest, @step) & 63)
}

// Reduces sums of the even and the odd nibbles of some blocks, and packs them into one. No sum is
// over `most`.
pub inline fn Remainders.pack(self, even: Bytes, odd: Bytes, most: Int) -> Block {
  claim every field: Field {
    if @is_for(field) and every at in 0..128 { sum_at(even, odd, at) <= most } {
      every at in 0..128 {
        nibble_of(result, at) == wrapped(field, sum_at(even, odd, at))
      }
    }
  }

  var packed = [u8(0); 64]
  for lane in 0..64 { packed[lane] = @pack_two(even[lane], odd[lane], most) }

  prove every lane in 0..64 {
    even[lane] == sum_at(even, odd, 2 * lane) and odd[lane] == sum_at(even, odd, 2 * lane + 1)
  }

  block_of(packed)
}

inline fn Remainders.pack_two(self, even: u8, odd: u8, most: Int) -> u8 {
  claim @packs(result, even, odd, most)

  (low, high) = (@of_small[@below_64(even, most)], @raised[@below_64(odd, most)])
  prove if low < 16 and high % 16 == 0 { low | high == low + high } by bits
  low | high
}

spec fn Remainders.packs(self, byte: u8, even: u8, odd: u8, most: Int) -> Bool {
  opaque

  every field: Field {
    if @is_for(field) and even <= most and odd <= most {
      byte % 16 == wrapped(field, even) and byte / 16 == wrapped(field, odd)
    }
  }
}

// Returns one nibble's sum, where the even and the odd ones' have a byte each.
pub spec fn sum_at(even: Bytes, odd: Bytes, at: Int) -> Int {
  opaque

  claim 0 <= result < 256

  if at < 0 or at >= 128 { 0 } else if at % 2 == 0 { even[at / 2] } else { odd[at / 2] }
}

// Adds a multiple of each source cell to the target cell in the same place.
pub simd fn add_scaled_cells(field: Field, edit target: [Block], source: [Block], factor: u8) {
  require source.size == target.size, 0 < factor < field.order
  claim are_sums(field, target, old target, factor, source, count_of(field, target))

  match field {
    :gf2 => for at in 0..target.size {
      var sum = target[at]
      add_bits(edit sum, source[at])
      target[at] = sum
    }
    :gf3 => for at in 0..target.size / 2 {
      invariant target.size == source.size
        and every later in 2 * at..target.size { target[later] == (old target)[later] }
      invariant are_sums(field, target, old target, factor, source, at)

      // Doubling swaps the planes.
      var ones = target[2 * at], twos = target[2 * at + 1]
      add_trits(edit ones, edit twos, source[2 * at + factor - 1], source[2 * at + 2 - factor])
      proof trits_are_summed(
        Cell { first: ones, last: twos },
        cell_at(field, target, at),
        factor,
        cell_at(field, source, at),
      )
      (target[2 * at], target[2 * at + 1]) = (ones, twos)
    }
    :gf5 | :gf7 | :gf11 | :gf13 => {
      (order, multiples) = (field.order, field.multiples()[factor])
      for at in 0..target.size {
        invariant are_sums(field, target, old target, factor, source, at)

        scaled = map_nibbles(source[at], multiples)
        sum = add_nibbles(target[at], scaled, order)
        proof nibbles_are_summed(field, sum, target[at], factor, source[at], scaled)
        target[at] = sum
      }
    }
  }
}

pub simd fn negate_cells(field: Field, edit cells: [Block]) {
  claim every at in 0..count_of(field, cells) {
    is_sum(field, cell_at(field, cells, at), zero_cell(), -1, cell_at(field, old cells, at))
  } by {
    is_negated(field, cell_at(field, cells, at), cell_at(field, old cells, at))
  }

  match field {
    :gf2 => {}
    :gf3 => for at in 0..cells.size / 2 {
      (cells[2 * at], cells[2 * at + 1]) = (cells[2 * at + 1], cells[2 * at])
    }
    :gf5 | :gf7 | :gf11 | :gf13 => {
      negatives = field.multiples()[field.order - 1]
      for edit cell in cells { cell = map_nibbles(cell, negatives) }
    }
  }
}
