// Transposes a matrix, eight square tiles at a time.
part of matrix

pub fn Matrix.transposed(self) -> Matrix {
  claim result.has_shape(@field, @columns, @rows)

  var flipped = Matrix.zero(@field, @columns, @rows)
  flipped.put_transpose(self)
  flipped
}

// Copies in the source's transpose. Wherever that isn't zero, this matrix has to be.
fn Matrix.put_transpose(edit self, source: Matrix) {
  @edit_bands(
    @whole(),
    Cost { of_cell: 16 },
    (strip, top, edit cells, edit _scratch) => match source.field {
      :gf2 => transpose_band<64, 1>(edit cells, strip, top, source)
      :gf3 => transpose_band<64, 2>(edit cells, strip, top, source)
      :gf5 | :gf7 | :gf11 | :gf13 => transpose_band<16, 1>(edit cells, strip, top, source)
    },
  )
}

// A word holds `side` entries, so a square tile is one word from each of `side` rows. A cell has
// `depth` planes.
simd fn transpose_band<side, depth>(edit cells: [Block], strip: Size, top: Size, source: Matrix) {
  bottom = top + cells.size / depth
  for source_strip in top / (8 * side)..bottom.ceil_div(8 * side) {
    first = source_strip * 8 * side
    (start, end) = (max(top, first), min(bottom, first + 8 * side))
    for word in 0..8 {
      source_top = (8 * strip + word) * side
      if source_top >= source.rows { break }
      band = source.band(source_strip, source_top, min(source_top + side, source.rows))
      for plane in 0..depth {
        var tiles = [zero_block; side]
        for row in 0..band.size / depth { tiles[row] = band[row * depth + plane] }
        transpose_tiles<side>(edit tiles)
        for lane in (start - first) / side..(end - first).ceil_div(side) {
          corner = first + lane * side
          if start <= corner and corner + side <= end {
            edit square = cells[(corner - top) * depth..][..side * depth]
            for row in 0..side { square[row * depth + plane][word] |= tiles[row][lane] }
          } else {
            for row in max(start, corner)..min(end, corner + side) {
              cells[(row - top) * depth + plane][word] |= tiles[row - corner][lane]
            }
          }
        }
      }
    }
  }
}

// Swaps each tile's two off-diagonal quarters, then those of each quarter, and so on.
inline fn transpose_tiles<side>(edit tiles: [Block; side]) {
  swap_quarters<side, 32>(edit tiles, 0x0000_0000_ffff_ffff)
  swap_quarters<side, 16>(edit tiles, 0x0000_ffff_0000_ffff)
  swap_quarters<side, 8>(edit tiles, 0x00ff_00ff_00ff_00ff)
  swap_quarters<side, 4>(edit tiles, 0x0f0f_0f0f_0f0f_0f0f)
  if side == 64 {
    swap_quarters<side, 2>(edit tiles, 0x3333_3333_3333_3333)
    swap_quarters<side, 1>(edit tiles, 0x5555_5555_5555_5555)
  }
}

inline fn swap_quarters<side, shift>(edit tiles: [Block; side], mask: u64) {
  half = side * shift / 64
  for row in 0..side {
    if row & half == 0 {
      var upper = tiles[row], lower = tiles[row + half]
      for lane in 0..8 {
        (above, below) = (upper[lane], lower[lane])
        upper[lane] = (above & mask) | ((below <<% shift) & ~mask)
        lower[lane] = ((above >> shift) & mask) | (below & ~mask)
      }

      (tiles[row], tiles[row + half]) = (upper, lower)
    }
  }
}
