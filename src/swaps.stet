// Transposes each square of words, bytes, nibbles or bits that eight blocks have.
part of matrix

inline fn swap_words(edit eight: [Block; 8]) {
  claim every row in 0..8, lane in 0..8 { eight[row][lane] == (old eight)[lane][row] }

  swap_lanes<4>(edit eight)
  swap_lanes<2>(edit eight)
  swap_lanes<1>(edit eight)
}

inline fn swap_bytes(edit eight: [Block; 8]) {
  claim every row in 0..8, lane in 0..8, at in 0..64 {
    has_bit(eight[row][lane], at) == has_bit((old eight)[at / 8][lane], 8 * row + at % 8)
  }

  swap_bits<4, 32>(edit eight, 0x0000_0000_ffff_ffff)
  swap_bits<2, 16>(edit eight, 0x0000_ffff_0000_ffff)
  swap_bits<1, 8>(edit eight, 0x00ff_00ff_00ff_00ff)
}

inline fn swap_nibbles(edit eight: [Block; 8]) {
  claim every row in 0..8, lane in 0..8, at in 0..64 {
    has_bit(eight[row][lane], at) == has_bit(
      (old eight)[row - row % 2 + at / 4 % 2][lane],
      at - at % 8 + 4 * (row % 2) + at % 4,
    )
  }

  swap_bits<1, 4>(edit eight, 0x0f0f_0f0f_0f0f_0f0f)
}

inline fn swap_single_bits(edit eight: [Block; 8]) {
  claim every row in 0..8, lane in 0..8, at in 0..64 {
    has_bit(eight[row][lane], at) == has_bit((old eight)[at % 8][lane], at - at % 8 + row)
  }

  swap_bits<4, 4>(edit eight, 0x0f0f_0f0f_0f0f_0f0f)
  swap_bits<2, 2>(edit eight, 0x3333_3333_3333_3333)
  swap_bits<1, 1>(edit eight, 0x5555_5555_5555_5555)
}

// Swaps one binary digit of each bit's row with one of its place in the word.
inline fn swap_bits<half, shift>(edit eight: [Block; 8], mask: u64) {
  proved require mask * ((1 << shift) + 1) == u64.max_value()
  claim every row in 0..8, lane in 0..8, at in 0..64 {
    change = at / shift % 2 - row / half % 2
    has_bit(eight[row][lane], at)
      == has_bit((old eight)[row + change * half][lane], at - change * shift)
  }

  for step in 0..4 {
    invariant every row in 0..8, lane in 0..8 {
      top = row - row / half % 2 * half
      (above, below) = ((old eight)[top][lane], (old eight)[top + half][lane])
      eight[row][lane]
        == if top >= step + step / half * half {
          (old eight)[row][lane]
        } else if row == top {
          low_halves<shift>(above, below, mask)
        } else {
          high_halves<shift>(above, below, mask)
        }
    }

    row = step + step / half * half
    var upper = zero_block, lower = zero_block
    for lane in 0..8 {
      upper[lane] = low_halves<shift>(eight[row][lane], eight[row + half][lane], mask)
      lower[lane] = high_halves<shift>(eight[row][lane], eight[row + half][lane], mask)
    }

    (eight[row], eight[row + half]) = (upper, lower)
  }
}

inline fn low_halves<shift>(above: u64, below: u64, mask: u64) -> u64 {
  claim if mask * ((1 << shift) + 1) == u64.max_value() {
    every at in 0..64 {
      has_bit(result, at)
        == if at / shift % 2 == 0 { has_bit(above, at) } else { has_bit(below, at - shift) }
    }
  } by bits

  (above & mask) | ((below <<% shift) & ~mask)
}

inline fn high_halves<shift>(above: u64, below: u64, mask: u64) -> u64 {
  claim if mask * ((1 << shift) + 1) == u64.max_value() {
    every at in 0..64 {
      has_bit(result, at)
        == if at / shift % 2 == 0 { has_bit(above, at + shift) } else { has_bit(below, at) }
    }
  } by bits

  ((above >> shift) & mask) | (below & ~mask)
}

// Swaps one binary digit of each word's row with the same one of its lane.
inline fn swap_lanes<half>(edit eight: [Block; 8]) {
  claim every row in 0..8, lane in 0..8 {
    change = (lane / half % 2 - row / half % 2) * half
    eight[row][lane] == (old eight)[row + change][lane - change]
  }

  for step in 0..4 {
    row = step + step / half * half
    (above, below) = (eight[row], eight[row + half])
    for lane in 0..8 {
      eight[row][lane] = if lane & half == 0 { above[lane] } else { below[lane ^ half] }
      eight[row + half][lane] = if lane & half == 0 { above[lane ^ half] } else { below[lane] }
    }
  }
}
