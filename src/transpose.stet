// Transposes a matrix, a square of cells at a time. It swaps the square's two off-diagonal
// quarters, those of each quarter, and so on, which can be done in any order.
part of matrix

pub fn Matrix.transposed(self) -> Matrix {
  claim result.has_shape(@field, @columns, @rows)
  claim every row in 0..@columns, column in 0..@rows {
    result.entry(row, column) == @entry(column, row)
  }

  var flipped = Matrix.zero(@field, @columns, @rows)
  cost = Cost { of_cell: 10 * planes(@field), of_band: 2000 }
  flipped.apply(Transpose { source: self }, flipped.whole(), cost)
  flipped
}

type Transpose { source: read Matrix }

Transpose is Work {
  spec fn shape(self) -> Shape {
    Shape { field: @source.field, rows: @source.columns, columns: @source.rows }
  }

  spec fn entry(self, row: Int, column: Int, _before: Int) -> Int { @source.entry(column, row) }

  fn edit_band(self, strip: Size, top: Size, edit cells: [Block], edit square: List<Block>) {
    match @source.field {
      :gf2 => transpose_band<64, 1>(edit cells, strip, top, @source, edit square)
      :gf3 => transpose_band<64, 2>(edit cells, strip, top, @source, edit square)
      :gf5 | :gf7 | :gf11 | :gf13 =>
        transpose_band<16, 1>(edit cells, strip, top, @source, edit square)
    }
  }
}

// A word holds `side` entries, and a cell has `plane_count` planes. `square` is scratch space.
fn transpose_band<side, plane_count>(
  edit cells: [Block],
  strip: Size,
  top: Size,
  source: Matrix,
  edit square: List<Block>,
) {
  spec field = source.field

  proved require side == word_width(field),
    plane_count == planes(field),
    cells.size % plane_count == 0
  claim every row in 0..cells.size / plane_count, at in 0..8 * side {
    entry_in(field, cells, row, at) == source.entry(8 * side * strip + at, top + row)
  }

  (width, bottom) = (8 * side, top + cells.size / plane_count)
  height = min(source.rows - strip * width, width)
  square.grow_to(height.round_up(side), zero_block)
  edit words = square[..height.round_up(side)]
  for source_strip in top / width..bottom.ceil_div(width) {
    invariant every row in 0..min(source_strip * width, bottom) - top, at in 0..width {
      entry_in(field, cells, row, at) == source.entry(width * strip + at, top + row)
    }

    first = source_strip * width
    (start, end) = (max(top, first) - top, min(bottom, first + width) - top)
    band = source.band(source_strip, strip * width, strip * width + height)
    spec before = cells
    transpose_square<side, plane_count>(
      edit cells[start * plane_count..end * plane_count],
      top + start - first,
      band,
      edit words,
    )
    proof {
      entries_of_square(
        field,
        cells[start * plane_count..end * plane_count],
        top + start - first,
        band,
      )
      entries_of_part(field, cells, start, end)
      other_rows_stay(field, before, cells, start, end)
    }
  }
}

// Replaces the target's cells with the band's columns, from `first` on.
inline fn transpose_square<side, plane_count>(
  edit target: [Block],
  first: Size,
  band: [Block],
  edit words: [Block],
) {
  proved require target.size % plane_count == 0, first + target.size / plane_count <= 8 * side
  proved require words.size % side == 0, band.size <= words.size * plane_count
  claim every at in 0..target.size {
    is_column(target[at], band, plane_count, at % plane_count, 64 / side, first + at / plane_count)
  }

  if block.are_zero(band) { return target.fill(zero_block) }

  for plane in 0..plane_count {
    invariant every at in 0..target.size {
      at % plane_count >= plane
        or is_column(
          target[at],
          band,
          plane_count,
          at % plane_count,
          64 / side,
          first + at / plane_count,
        )
    }

    transpose_within_words<side, plane_count>(edit words, band, plane)
    transpose_words<side, plane_count>(edit target, plane, first, words)
    prove every at in 0..target.size {
      if at % plane_count == plane {
        is_column(target[at], band, plane_count, plane, 64 / side, first + at / plane_count)
      }
    } by {
      column_of_words(target[at], words, band, plane_count, plane, side, first + at / plane_count)
    }
  }
}

// Transposes each square of `side` rows and one word, three steps at a time.
simd fn transpose_within_words<side, plane_count>(edit words: [Block], band: [Block], plane: Size) {
  proved require words.size % side == 0, plane < plane_count
  claim every row in 0..words.size { is_turned(words[row], band, plane_count, plane, side, row) }

  for square in 0..words.size / side {
    corner = square * side
    edit rows = words[corner..corner + side]
    transpose_bytes<side, plane_count>(edit rows, band, corner, plane)
    spec middle = rows
    transpose_within_bytes<side>(edit rows)
    prove every row in corner..corner + side {
      is_turned(rows[row - corner], band, plane_count, plane, side, row)
    } by {
      both_halves_turn(
        rows[row - corner],
        middle,
        band,
        plane_count,
        plane,
        side,
        corner,
        row - corner,
      )
    }
  }
}

inline fn transpose_bytes<side, plane_count>(
  edit rows: [Block],
  band: [Block],
  corner: Size,
  plane: Size,
) {
  require rows.size == side
  proved require plane < plane_count
  claim every row in 0..side {
    has_bytes(
      rows[row],
      band,
      plane_count,
      plane,
      corner + row % (side / 8),
      side / 8,
      row / (side / 8),
    )
  }

  step = side / 8
  for offset in 0..step {
    // Each pass finishes the eight rows that are `step` apart, from `offset` on.
    invariant every row in 0..side {
      row % step >= offset
        or has_bytes(rows[row], band, plane_count, plane, corner + row % step, step, row / step)
    }

    var eight = [zero_block; 8]
    for at in 0..8 {
      eight[at] = block_or_zero(band, (corner + offset + at * step) * plane_count + plane)
    }

    prove every at in 0..8 {
      eight[at] == block_at(band, block_index(plane_count, corner + offset + at * step, plane))
    }

    swap_bytes(edit eight)

    for at in 0..8 { rows[offset + at * step] = eight[at] }
  }
}

inline fn transpose_within_bytes<side>(edit rows: [Block]) {
  require rows.size == side
  claim every row in 0..side { has_entries(rows[row], old rows, side, row) }

  for group in 0..side / 8 {
    invariant every row in 0..8 * group { has_entries(rows[row], old rows, side, row) }
    invariant every row in 8 * group..side { rows[row] == (old rows)[row] }

    offset = 8 * group
    var eight = [zero_block; 8]
    for at in 0..8 { eight[at] = rows[offset + at] }
    if side == 64 { swap_single_bits(edit eight) } else { swap_nibbles(edit eight) }
    for at in 0..8 { rows[offset + at] = eight[at] }
  }
}

// Transposes whole words, and puts the rows from `first` on in one plane of the target.
simd fn transpose_words<side, plane_count>(
  edit target: [Block],
  plane: Size,
  first: Size,
  words: [Block],
) {
  require plane < plane_count, first * plane_count + target.size <= 8 * side * plane_count
  claim every place in 0..target.size {
    if place % plane_count == plane {
      has_words(
        target[place],
        words,
        (first + place / plane_count) % side,
        side,
        (first + place / plane_count) / side,
      )
    } else {
      target[place] == (old target)[place]
    }
  }

  for offset in 0..min(side, first + target.size) {
    invariant every place in 0..target.size {
      if place % plane_count == plane and (first + place / plane_count) % side < offset {
        has_words(
          target[place],
          words,
          (first + place / plane_count) % side,
          side,
          (first + place / plane_count) / side,
        )
      } else {
        target[place] == (old target)[place]
      }
    }

    var eight = [zero_block; 8]
    for at in 0..8 { eight[at] = block_or_zero(words, offset + at * side) }
    swap_words(edit eight)
    spec before = target
    for at in 0..8 {
      invariant every other in 0..target.size {
        row = first + other / plane_count
        target[other]
          == if other % plane_count == plane and row % side == offset and row / side < at {
            eight[row / side]
          } else {
            before[other]
          }
      }

      place = (offset + at * side - first) * plane_count + plane
      if 0 <= place < target.size { target[place] = eight[at] }
    }
  }
}
