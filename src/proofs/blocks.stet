// Lemmas for the claims about blocks.
part of block

pub spec fn byte_of(word: u64, at: Int) -> Int {
  if 0 <= at < 8 { Int((word >> (8 * at)) & 255) } else { 0 }
}

pub spec fn are_bytes_of(bytes: Bytes, block: Block) -> Bool {
  opaque

  every at in 0..64 { bytes[at] == byte_of(block[at / 8], at % 8) }
}

proof fn nibbles_in_bytes(bytes: Bytes, block: Block, at: Int) {
  require are_bytes_of(bytes, block), 0 <= at < 128

  about are_bytes_of(bytes, block), nibble_of(block, at)
  claim nibble_of(block, at) == if at % 2 == 0 { bytes[at / 2] % 16 } else { bytes[at / 2] / 16 }
}

spec fn are_both_below(byte: u8, order: Int) -> Bool { byte % 16 < order and byte / 16 < order }

proof fn bytes_are_below(bytes: Bytes, block: Block, order: Int) {
  require are_bytes_of(bytes, block), are_below(block, order)
  claim every lane in 0..64 { are_both_below(bytes[lane], order) } by {
    nibbles_in_bytes(bytes, block, 2 * lane)
    nibbles_in_bytes(bytes, block, 2 * lane + 1)
  }
}

pub spec fn stepped(sum: Int, order: Int) -> Int {
  if sum < order { sum } else { sum - order }
}

spec fn are_sums(
  field: Field,
  sums: [Block],
  cells: [Block],
  factor: Int,
  added: [Block],
  count: Int,
) -> Bool {
  every at in 0..count {
    is_sum(
      field,
      cell_at(field, sums, at),
      cell_at(field, cells, at),
      factor,
      cell_at(field, added, at),
    )
  }
}

pub proof fn trits_are_summed(sum: Cell, cell: Cell, factor: Int, added: Cell) {
  spec up = if factor == 1 { added.first } else { added.last }
  spec down = if factor == 1 { added.last } else { added.first }

  require 1 <= factor <= 2
  require every at in 0..512 {
    if trit_of(cell.first, cell.last, at) < 3 and trit_of(up, down, at) < 3 {
      trit_of(sum.first, sum.last, at)
        == (trit_of(cell.first, cell.last, at) + trit_of(up, down, at)) % 3
    }
  }

  claim is_sum(:gf3, sum, cell, factor, added)
}

pub proof fn nibbles_are_summed(
  field: Field,
  sum: Block,
  block: Block,
  factor: Int,
  added: Block,
  scaled: Block,
) {
  require field.order > 3, 0 <= factor < 16
  require every at in 0..128 {
    nibble_of(scaled, at) == wrapped(field, factor * nibble_of(added, at))
  }

  require if are_below(block, field.order) and are_below(scaled, field.order) {
    every at in 0..128 {
      nibble_of(sum, at) == stepped(nibble_of(block, at) + nibble_of(scaled, at), field.order)
    }
  }

  claim is_sum(field, single(sum), single(block), factor, single(added))

  prove every at in 0..128 { entry_of(field, single(block), at) == nibble_of(block, at) }

  if is_reduced(field, single(block)) {
    prove are_below(block, field.order)
    prove every at in 0..128 {
      nibble_of(sum, at) == wrapped(field, nibble_of(block, at) + factor * nibble_of(added, at))
    }
  }
}

proof fn is_negated(field: Field, negative: Cell, cell: Cell) {
  require match field {
    :gf2 => negative == cell
    :gf3 => negative.first == cell.last and negative.last == cell.first
    else => every at in 0..128 {
      nibble_of(negative.first, at) == wrapped(field, (field.order - 1) * nibble_of(cell.first, at))
    }
  }

  claim is_sum(field, negative, zero_cell(), -1, cell)
}

pub proof fn same_bytes_make_same_word(
  bytes: Bytes,
  block: Block,
  lane: Int,
  others: Bytes,
  other: Block,
  other_lane: Int,
) {
  require are_bytes_of(bytes, block),
    are_bytes_of(others, other),
    0 <= lane < 8,
    0 <= other_lane < 8
  require every at in 0..8 { bytes[8 * lane + at] == others[8 * other_lane + at] }
  claim block[lane] == other[other_lane]

  prove every at in 0..8 { byte_of(block[lane], at) == byte_of(other[other_lane], at) }
}
