// Transposes a matrix, a square of cells at a time. It swaps the square's two off-diagonal
// quarters, those of each quarter, and so on, which can be done in any order.
part of matrix

pub fn Matrix.transposed(self) -> Matrix {
  claim result.has_shape(@field, @columns, @rows)

  var flipped = Matrix.zero(@field, @columns, @rows)
  flipped.put_transpose(self)
  flipped
}

// Copies in the source's transpose. Wherever that isn't zero, this matrix has to be.
fn Matrix.put_transpose(edit self, source: Matrix) {
  @edit_bands(
    @whole(),
    Cost { of_cell: 10 * planes(@field), of_band: 2000 },
    (strip, top, edit cells, edit square) => {
      match source.field {
        :gf2 => transpose_band<64, 1>(edit cells, strip, top, source, edit square)
        :gf3 => transpose_band<64, 2>(edit cells, strip, top, source, edit square)
        :gf5 | :gf7 | :gf11 | :gf13 =>
          transpose_band<16, 1>(edit cells, strip, top, source, edit square)
      }
    },
  )
}

// A word holds `side` entries, and a cell has `depth` planes. `square` is scratch space.
fn transpose_band<side, depth>(
  edit cells: [Block],
  strip: Size,
  top: Size,
  source: Matrix,
  edit square: List<Block>,
) {
  (width, bottom) = (8 * side, top + cells.size / depth)
  height = min(source.rows - strip * width, width)
  square.grow_to(height.round_up(side), zero_block)
  edit words = square[..height.round_up(side)]
  for source_strip in top / width..bottom.ceil_div(width) {
    first = source_strip * width
    (start, end) = (max(top, first), min(bottom, first + width))
    band = source.band(source_strip, strip * width, strip * width + height)
    if block.are_zero(band) { continue }
    for plane in 0..depth {
      transpose_within_words<side, depth>(edit words, band[plane..])
      transpose_words<side, depth>(
        edit cells[(start - top) * depth + plane..(end - top) * depth],
        start - first,
        words,
      )
    }
  }
}

// Transposes each square of `side` rows and one word, three steps at a time.
simd fn transpose_within_words<side, depth>(edit words: [Block], band: [Block]) {
  step = side / 8
  for corner in 0..words.size by side {
    edit rows = words[corner..corner + side]
    for offset in 0..step {
      var eight = [zero_block; 8]
      for at in 0..8 {
        eight[at] = block_or_zero(band, (corner + offset + at * step) * depth)
      }

      swap_bits<4, 32>(edit eight, 0x0000_0000_ffff_ffff)
      swap_bits<2, 16>(edit eight, 0x0000_ffff_0000_ffff)
      swap_bits<1, 8>(edit eight, 0x00ff_00ff_00ff_00ff)
      for at in 0..8 { rows[offset + at * step] = eight[at] }
    }

    for offset in 0..side by 8 {
      var eight = [zero_block; 8]
      for at in 0..8 { eight[at] = rows[offset + at] }
      if side == 64 {
        swap_bits<4, 4>(edit eight, 0x0f0f_0f0f_0f0f_0f0f)
        swap_bits<2, 2>(edit eight, 0x3333_3333_3333_3333)
        swap_bits<1, 1>(edit eight, 0x5555_5555_5555_5555)
      } else {
        swap_bits<1, 4>(edit eight, 0x0f0f_0f0f_0f0f_0f0f)
      }

      for at in 0..8 { rows[offset + at] = eight[at] }
    }
  }
}

// Transposes whole words, and adds the rows from `first` on to every `depth`th block of the target.
simd fn transpose_words<side, depth>(edit target: [Block], first: Size, words: [Block]) {
  for offset in 0..min(side, first + target.size) {
    var eight = [zero_block; 8]
    for at in 0..8 { eight[at] = block_or_zero(words, offset + at * side) }
    swap_lanes<4>(edit eight)
    swap_lanes<2>(edit eight)
    swap_lanes<1>(edit eight)
    for at in 0..8 {
      place = (offset + at * side - first) * depth
      if 0 <= place < target.size {
        block.add_bits(edit eight[at], target[place])
        target[place] = eight[at]
      }
    }
  }
}

inline fn swap_bits<half, shift>(edit eight: [Block; 8], mask: u64) {
  for pair in 0..4 {
    row = pair + pair / half * half
    for lane in 0..8 {
      (above, below) = (eight[row][lane], eight[row + half][lane])
      eight[row][lane] = (above & mask) | ((below <<% shift) & ~mask)
      eight[row + half][lane] = ((above >> shift) & mask) | (below & ~mask)
    }
  }
}

inline fn swap_lanes<half>(edit eight: [Block; 8]) {
  for pair in 0..4 {
    row = pair + pair / half * half
    (above, below) = (eight[row], eight[row + half])
    for lane in 0..8 {
      eight[row][lane] = if lane & half == 0 { above[lane] } else { below[lane ^ half] }
      eight[row + half][lane] = if lane & half == 0 { above[lane ^ half] } else { below[lane] }
    }
  }
}
