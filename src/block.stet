// Arithmetic on packed entries, 64 bytes at a time.
//
// A *cell* holds some adjacent entries of a row, lowest bits first.
// - In GF(2) it's one block, of 512 bits.
// - In GF(3) it's two blocks, or *planes*, of 512 bits. The first marks the 1s, and the second the
//   2s.
// - Otherwise it's one block, of 128 nibbles.
import ./field { Field }

pub type Block = [u64; 8]
pub type Bytes = [u8; 64]

pub const zero_block: Block = [u64(0); 8]
pub const low_nibbles: u64 = 0x0f0f_0f0f_0f0f_0f0f

pub inline fn planes(field: Field) -> Int {
  if field is :gf3 { 2 } else { 1 }
}

// Returns how many bits an entry takes in each plane.
pub inline fn entry_bits(field: Field) -> Int {
  if field is :gf2 | :gf3 { 1 } else { 4 }
}

// In vector code, this and `block_of` cost nothing.
pub inline fn bytes_of(block: Block) -> Bytes {
  var bytes = [u8(0); 64]
  for lane in 0..8 { bytes.store_le64(8 * lane, block[lane]) }
  bytes
}

pub inline fn block_of(bytes: Bytes) -> Block {
  var block = zero_block
  for lane in 0..8 { block[lane] = bytes.load_le64(8 * lane) }
  block
}

pub inline fn is_zero_block(block: Block) -> Bool {
  var bits: u64 = 0
  for lane in 0..8 { bits |= block[lane] }
  bits == 0
}

pub simd fn are_zero(blocks: [Block]) -> Bool {
  for block in blocks {
    if not is_zero_block(block) { return false }
  }

  true
}

pub inline fn add_bits(edit sum: Block, added: Block) {
  for lane in 0..8 { sum[lane] ^= added[lane] }
}

pub inline fn add_trits(edit ones: Block, edit twos: Block, added_ones: Block, added_twos: Block) {
  for lane in 0..8 {
    differ = (ones[lane] | added_twos[lane]) ^ (twos[lane] | added_ones[lane])
    new_ones = (twos[lane] | added_twos[lane]) ^ differ
    twos[lane] = (ones[lane] | added_ones[lane]) ^ differ
    ones[lane] = new_ones
  }
}

// A nibble's sum may carry into the next, or out of the byte, but taking the order off undoes that.
pub inline fn add_nibbles(a: Block, b: Block, order: u8) -> Block {
  (left, right) = (bytes_of(a), bytes_of(b))
  high_order = order <<% 4
  var sum = [u8(0); 64]
  for lane in 0..64 {
    var both = left[lane] +% right[lane]
    both = if (left[lane] & 15) >= order -% (right[lane] & 15) { both -% order } else { both }
    sum[lane] = if left[lane] >= high_order -% (right[lane] & 0xf0) {
      both -% high_order
    } else {
      both
    }
  }

  block_of(sum)
}

// Replaces each nibble with its entry in a table, such as one from `Field.multiples`.
pub inline fn map_nibbles(block: Block, images: [u8; 16]) -> Block {
  var bytes = bytes_of(block)
  for lane in 0..64 {
    bytes[lane] = images[Int(bytes[lane] & 15)] | (images[Int(bytes[lane] >> 4)] <<% 4)
  }

  block_of(bytes)
}

// Two small tables that take any byte to its remainder, in four vector instructions.
pub type Remainders {
  // The largest multiple of the order that's at most 16 times the index.
  multiple_below: [u8; 16],
  of_small: [u8; 32],
}

const remainders: List<Remainders> = Field.all.map(field => {
  var tables = Remainders { multiple_below: [0; 16], of_small: [0; 32] }
  for high in 0..16 {
    tables.multiple_below[high] = u8(16 * high - field.reduce(16 * high))
  }

  for small in 0..32 { tables.of_small[small] = field.reduce(small) }
  tables
})

pub inline fn Remainders.new(field: Field) -> Remainders { remainders[Int(field)] }

pub inline fn Remainders.reduce(self, byte: u8) -> u8 {
  @of_small[Int((byte -% @multiple_below[Int(byte >> 4)]) & 31)]
}

// Reduces sums of the even and the odd nibbles of some blocks, and packs them into one.
pub inline fn Remainders.pack(self, even: Bytes, odd: Bytes) -> Block {
  var packed = [u8(0); 64]
  for lane in 0..64 {
    packed[lane] = @reduce(even[lane]) | (@reduce(odd[lane]) <<% 4)
  }

  block_of(packed)
}

// Adds a multiple of each source cell to the target cell in the same place.
pub simd fn add_scaled_cells(field: Field, edit target: [Block], source: [Block], factor: u8) {
  require source.size == target.size, 0 < factor < field.order

  match field {
    :gf2 => for at in 0..target.size {
      var sum = target[at]
      add_bits(edit sum, source[at])
      target[at] = sum
    }
    :gf3 => for at in 0..target.size by 2 {
      // Doubling swaps the planes.
      var ones = target[at], twos = target[at + 1]
      add_trits(edit ones, edit twos, source[at + factor - 1], source[at + 2 - factor])
      (target[at], target[at + 1]) = (ones, twos)
    }
    :gf5 | :gf7 | :gf11 | :gf13 => {
      (order, multiples) = (field.order, field.multiples()[factor])
      for at in 0..target.size {
        target[at] = add_nibbles(target[at], map_nibbles(source[at], multiples), order)
      }
    }
  }
}

pub simd fn negate_cells(field: Field, edit cells: [Block]) {
  match field {
    :gf2 => {}
    :gf3 => for at in 0..cells.size by 2 { (cells[at], cells[at + 1]) = (cells[at + 1], cells[at]) }
    :gf5 | :gf7 | :gf11 | :gf13 => {
      negatives = field.multiples()[field.order - 1]
      for edit cell in cells { cell = map_nibbles(cell, negatives) }
    }
  }
}
