// Lemmas about the bits and nibbles of words and blocks.
part of matrix

proof fn same_cell(field: Field, a: Cell, b: Cell) {
  require every at in 0..width_of(field) { entry_of(field, a, at) == entry_of(field, b, at) }
  claim a.first == b.first and (field is not :gf3 or a.last == b.last)

  if field is :gf2 | :gf3 {
    same_bits(a.first, b.first)
  } else {
    prove every at in 0..128 { nibble_of(a.first, at) == nibble_of(b.first, at) }

    prove every at in 0..512 { bit_of(a.first, at) == bit_of(b.first, at) } by {
      bits_of_nibble(a.first, at / 4)
      bits_of_nibble(b.first, at / 4)
    }

    same_bits(a.first, b.first)
  }

  if field is :gf3 { same_bits(a.last, b.last) }
}

proof fn bits_of_nibble(block: Block, at: Int) {
  require 0 <= at < 128
  claim nibble_of(block, at)
    == Int(bit_of(block, 4 * at))
      + 2 * Int(bit_of(block, 4 * at + 1))
      + 4 * Int(bit_of(block, 4 * at + 2))
      + 8 * Int(bit_of(block, 4 * at + 3))

  nibble_of_word(block[at / 16], at % 16)
}

proof fn nibble_of_word(word: u64, at: Int) {
  require 0 <= at < 16
  claim (word >> (4 * at)) & 15
    == Int(has_bit(word, 4 * at))
      + 2 * Int(has_bit(word, 4 * at + 1))
      + 4 * Int(has_bit(word, 4 * at + 2))
      + 8 * Int(has_bit(word, 4 * at + 3)) by bits
}

proof fn same_bits(a: Block, b: Block) {
  require every at in 0..512 { bit_of(a, at) == bit_of(b, at) }
  claim a == b

  prove every lane in 0..8 { a[lane] == b[lane] } by { same_word(a[lane], b[lane]) }
}

proof fn same_word(a: u64, b: u64) {
  claim if every at in 0..64 { has_bit(a, at) == has_bit(b, at) } { a == b } by bits
}

proof fn bit_is_put(word: u64, at: Int, bit: u64, other: Int) {
  require 0 <= at < 64, 0 <= other < 64, bit <= 1
  claim has_bit((word & ~(u64(1) <<% at)) | (bit <<% at), other)
    == if other == at { bit == 1 } else { has_bit(word, other) } by bits
}

proof fn nibble_is_put(word: u64, at: Int, nibble: u64, other: Int) {
  require 0 <= at < 16, 0 <= other < 16, nibble <= 15
  claim (((word & ~(u64(15) <<% (4 * at))) | (nibble <<% (4 * at))) >> (4 * other)) & 15
    == if other == at { nibble } else { (word >> (4 * other)) & 15 } by bits
}

proof fn bits_are_packed(field: Field, cell: Cell, used: Int) {
  require used >= 0,
    every at in used * entry_bits(field)..512 {
      not bit_of(cell.first, at) and not bit_of(cell.last, at)
    }

  require if field is :gf3 {
    every at in 0..512 { not (bit_of(cell.first, at) and bit_of(cell.last, at)) }
  }

  require if field.order > 3 {
    every at in 0..128 { nibble_of(cell.first, at) < field.order }
  }

  claim is_packed(field, cell, used)

  prove every at in 0..128 {
    if field.order > 3 and at >= used { nibble_of(cell.first, at) == 0 }
  } by {
    bits_of_nibble(cell.first, at)
  }
}

spec fn nibble_among(pairs: [u8; 32], at: Int) -> Int {
  require 0 <= at < 64

  if at % 2 == 0 { pairs[at / 2] % 16 } else { pairs[at / 2] / 16 }
}

proof fn nibbles_of_half(block: Block, half: Int, pairs: [u8; 32]) {
  require 0 <= half < 2,
    every at in 0..32 {
      pairs[at] == (block[4 * half + at / 8] >> (8 * (at % 8))) & 255
    }

  claim every at in 64 * half..64 * half + 64 {
    nibble_of(block, at) == nibble_among(pairs, at - 64 * half)
  }
}

proof fn place_is_rotated(at: Int, distance: Int) {
  spec carry = Int(at % 64 + distance % 64 >= 64)

  require 0 <= at < 512, distance >= 0

  claim (at + distance) % 512 / 64 == (at / 64 + distance / 64 + carry) % 8
  claim (at + distance) % 512 % 64 == at % 64 + distance % 64 - 64 * carry
}
