// Lemmas that put the steps of a transpose together, and what each step leaves.
part of matrix

proof fn both_halves_turn(
  words: Block,
  middle: [Block],
  band: [Block],
  plane_count: Int,
  plane: Int,
  side: Int,
  corner: Int,
  row: Int,
) {
  require side == 16 or side == 64,
    middle.size == side,
    0 <= row < side,
    corner >= 0,
    corner % side == 0
  require every other in 0..side {
    has_bytes(
      middle[other],
      band,
      plane_count,
      plane,
      corner + other % (side / 8),
      side / 8,
      other / (side / 8),
    )
  }

  require has_entries(words, middle, side, row)
  claim is_turned(words, band, plane_count, plane, side, corner + row)

  if side == 64 {
    prove every lane in 0..8, at in 0..64 {
      has_bit(words[lane], at)
        == has_bit(block_at(band, block_index(plane_count, corner + at, plane))[lane], row)
    } by {
      (other, place) = (row - row % 8 + at % 8, at - at % 8 + row % 8)
      bit_of_bytes(
        middle[other],
        band,
        plane_count,
        plane,
        corner + other % 8,
        8,
        other / 8,
        lane,
        place,
      )
    }
  } else {
    prove every lane in 0..8, at in 0..64 {
      has_bit(words[lane], at) == has_bit(
        block_at(band, block_index(plane_count, corner + at / 4, plane))[lane],
        4 * row + at % 4,
      )
    } by {
      (other, place) = (row - row % 2 + at / 4 % 2, at - at % 8 + 4 * (row % 2) + at % 4)
      bit_of_bytes(
        middle[other],
        band,
        plane_count,
        plane,
        corner + other % 2,
        2,
        other / 2,
        lane,
        place,
      )
    }
  }
}

proof fn bit_of_bytes(
  words: Block,
  band: [Block],
  plane_count: Int,
  plane: Int,
  start: Int,
  step: Int,
  byte: Int,
  lane: Int,
  at: Int,
) {
  require has_bytes(words, band, plane_count, plane, start, step, byte), 0 <= lane < 8, 0 <= at < 64
  claim has_bit(words[lane], at) == has_bit(
    block_at(band, block_index(plane_count, start + at / 8 * step, plane))[lane],
    8 * byte + at % 8,
  )
}

proof fn column_of_words(
  block: Block,
  words: [Block],
  band: [Block],
  plane_count: Int,
  plane: Int,
  side: Int,
  column: Int,
) {
  require side == 16 or side == 64, 0 <= plane < plane_count <= 2, column >= 0
  require words.size % side == 0, band.size <= words.size * plane_count
  require every row in 0..words.size { is_turned(words[row], band, plane_count, plane, side, row) }
  require has_words(block, words, column % side, side, column / side)
  claim is_column(block, band, plane_count, plane, 64 / side, column)

  zero_has_no_bits()
  if side == 64 {
    prove every lane in 0..8, at in 0..64 {
      has_bit(block[lane], at)
        == bit_of(block_at(band, block_index(plane_count, 64 * lane + at, plane)), column)
    } by {
      row = column % 64 + 64 * lane
      prove column < 512 and block[lane] == block_at(words, row)[column / 64]
    }
  } else {
    prove every lane in 0..8, at in 0..64 {
      has_bit(block[lane], at) == bit_of(
        block_at(band, block_index(plane_count, 16 * lane + at / 4, plane)),
        4 * column + at % 4,
      )
    } by {
      prove (4 * column + at % 4) / 64 == column / 16
        and (4 * column + at % 4) % 64 == 4 * (column % 16) + at % 4
    }
  }
}

proof fn bit_of_column(
  words: Block,
  band: [Block],
  plane_count: Int,
  plane: Int,
  size: Int,
  column: Int,
  at: Int,
) {
  require is_column(words, band, plane_count, plane, size, column),
    0 <= at < 512,
    size == 1 or size == 4
  claim bit_of(words, at)
    == bit_of(block_at(band, block_index(plane_count, at / size, plane)), size * column + at % size)
}

proof fn entries_of_square(field: Field, target: [Block], first: Int, band: [Block]) {
  spec plane_count = planes(field)

  require band.size % plane_count == 0,
    0 <= first,
    first + count_of(field, target) <= width_of(field)
  require every at in 0..target.size {
    is_column(
      target[at],
      band,
      plane_count,
      at % plane_count,
      entry_bits(field),
      first + at / plane_count,
    )
  }

  claim every row in 0..count_of(field, target), at in 0..width_of(field) {
    entry_in(field, target, row, at) == entry_in(field, band, at, first + row)
  } by {
    if field is :gf2 { bit_of_column(target[row], band, 1, 0, 1, first + row, at) }
    if field is :gf3 {
      bit_of_column(target[2 * row], band, 2, 0, 1, first + row, at)
      bit_of_column(target[2 * row + 1], band, 2, 1, 1, first + row, at)
    }

    if field.order > 3 {
      bit_of_column(target[row], band, 1, 0, 4, first + row, 4 * at)
      bit_of_column(target[row], band, 1, 0, 4, first + row, 4 * at + 1)
      bit_of_column(target[row], band, 1, 0, 4, first + row, 4 * at + 2)
      bit_of_column(target[row], band, 1, 0, 4, first + row, 4 * at + 3)
      bits_of_nibble(target[row], at)
      bits_of_nibble(block_at(band, at), first + row)
    }
  }
}

// Says that a block has one plane of a column of the band's entries, which take `size` bits there.
spec fn is_column(
  words: Block,
  band: [Block],
  plane_count: Int,
  plane: Int,
  size: Int,
  column: Int,
) -> Bool {
  opaque

  size > 0 and every lane in 0..8, at in 0..64 {
    has_bit(words[lane], at) == bit_of(
      block_at(band, block_index(plane_count, (64 * lane + at) / size, plane)),
      size * column + at % size,
    )
  }
}

spec fn block_index(plane_count: Int, row: Int, plane: Int) -> Int {
  if plane_count == 2 { 2 * row + plane } else { row }
}

// Says that a row is that of the band's square of words, transposed.
spec fn is_turned(
  words: Block,
  band: [Block],
  plane_count: Int,
  plane: Int,
  side: Int,
  row: Int,
) -> Bool {
  opaque

  every lane in 0..8, at in 0..64 {
    has_bit(words[lane], at)
      == if side == 64 {
        has_bit(
          block_at(band, block_index(plane_count, row - row % 64 + at, plane))[lane],
          row % 64,
        )
      } else {
        has_bit(
          block_at(band, block_index(plane_count, row - row % 16 + at / 4, plane))[lane],
          4 * (row % 16) + at % 4,
        )
      }
  }
}

// Says that a row's bytes each come from another of the band's rows, which are `step` apart.
spec fn has_bytes(
  words: Block,
  band: [Block],
  plane_count: Int,
  plane: Int,
  start: Int,
  step: Int,
  byte: Int,
) -> Bool {
  opaque

  every lane in 0..8, at in 0..64 {
    has_bit(words[lane], at) == has_bit(
      block_at(band, block_index(plane_count, start + at / 8 * step, plane))[lane],
      8 * byte + at % 8,
    )
  }
}

// Says that each of a row's bytes has an entry of that byte in each of some adjacent rows.
spec fn has_entries(words: Block, rows: [Block], side: Int, row: Int) -> Bool {
  opaque

  every lane in 0..8, at in 0..64 {
    has_bit(words[lane], at)
      == if side == 64 {
        has_bit(block_at(rows, row - row % 8 + at % 8)[lane], at - at % 8 + row % 8)
      } else {
        has_bit(
          block_at(rows, row - row % 2 + at / 4 % 2)[lane],
          at - at % 8 + 4 * (row % 2) + at % 4,
        )
      }
  }
}

// Says that a block has the same word from eight rows that are `side` apart.
spec fn has_words(block: Block, words: [Block], start: Int, side: Int, word: Int) -> Bool {
  opaque

  0 <= word < 8 and every lane in 0..8 { block[lane] == block_at(words, start + lane * side)[word] }
}
