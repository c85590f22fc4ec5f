// Finds the pivots of one strip, and how to reduce the rows that have them.
//
// This is Gauss-Jordan elimination in place: once a column has been cleared, it's used to record
// how much of its pivot's original row is in each row. It works on one word of every row at a time,
// with a row in each lane, and then brings the other words up to date with one tile of a product.
part of matrix

type Panel {
  // The pivot columns, and the row that each comes from.
  pivots: Selection,
  rows: List<Int>,
  // In the free columns, minus those rows' reduced row echelon form. In the pivot columns, the
  // matrix that takes the rows to that.
  reduced: Matrix,
}

// With this many rows to spare, random rows nearly always have all of a strip's pivots.
const spare_rows = 8

// Returns the panel of a strip's rows from `top` down, which its rows are counted from.
fn Matrix.panel(self, strip: Size, top: Size) -> Panel {
  (cells, columns) = (@band(strip, top, @rows), @columns_of(strip))
  most = columns.size + spare_rows
  first = first_nonzero_rows(@field, cells, most)
  var panel = Panel.among(@field, cells, columns.size, copy first)
  if first.size < most { return panel }

  // Neighboring rows may all be alike, so the next come from all over the strip. Once a sample
  // shows that few rows have anything new, one pass finds them all. No answer depends on the
  // samples.
  var rng = random.new(0)
  (step, few_rows) = ((@rows - top) / most, 4 * most)
  while not panel.is_full() and step * most > few_rows {
    sample = List.filled_by(most, at => at * step + rng.below(step))
    chosen = Matrix.of_strip(@field, columns.size, cells_at(@field, cells, sample))
    missed = panel.missed_rows(chosen, 0, 0).map(place => sample[place])
    if step * missed.size <= few_rows { break }
    panel = Panel.among(@field, cells, columns.size, panel.rows + missed)
  }

  if panel.is_full() { return panel }
  missed = panel.missed_rows(self, strip, top)
  if missed.is_empty() {
    panel
  } else {
    Panel.among(@field, cells, columns.size, panel.rows + missed)
  }
}

fn Panel.is_full(self) -> Bool { @pivots.size == @reduced.columns }

// Returns which of a strip's rows, counted from `top`, aren't combinations of the panel's.
fn Panel.missed_rows(self, matrix: Matrix, strip: Size, top: Size) -> List<Int> {
  (columns, free) = (matrix.columns_of(strip), @pivots.complement(@reduced.columns))
  var rest = matrix.part(top, matrix.rows, columns.at(free))
  rest.add_product(matrix.part(top, matrix.rows, columns.at(@pivots)), @reduced.columns_at(free))
  first_nonzero_rows(rest.field, rest.blocks, rest.rows)
}

fn cells_at(field: Field, cells: [Block], rows: [Int]) -> List<Block> {
  depth = planes(field)
  var chosen = List.filled(rows.size * depth, zero_block)
  for place, row in rows {
    for plane in 0..depth { chosen[place * depth + plane] = cells[row * depth + plane] }
  }

  chosen
}

simd fn first_nonzero_rows(field: Field, cells: [Block], most: Size) -> List<Int> {
  var found = List<Int>()
  found.reserve(min(most, cells.size))
  depth = planes(field)
  for row in 0..cells.size / depth {
    if block.is_zero_block(cells[row * depth])
        and block.is_zero_block(cells[(row + 1) * depth - 1]) {
      continue
    }

    found.push(row)
    if found.size == most { break }
  }

  found
}

fn Panel.among(field: Field, cells: [Block], columns: Size, take rows: List<Int>) -> Panel {
  (depth, width, count) = (planes(field), word_width(field), rows.size)
  var work = cells_at(field, cells, rows), pivots = List<Int>()
  tiling = one_word_tiling(field, count)
  var lanes = List.filled(count.ceil_div(8) * depth, zero_block), lines = List<Block>()
  var picks = List.filled(2 * count.round_up(8), u64(0)), tile = List<Block>()
  for word in 0..columns.ceil_div(width) {
    first = pivots.size
    if first == count { break }
    for row in 0..count {
      for plane in 0..depth {
        lanes[row / 8 * depth + plane][row % 8] = work[row * depth + plane][word]
      }
    }

    found = reduce_word(field, edit lanes, first, count)
    if found.is_empty() { continue }

    // The pivots' rows move to the tile, where the word's entries can pick them.
    tile.clear()
    for at, pivot in found {
      pivots.push(word * width + pivot.column)
      rows.swap(first + at, pivot.row)
      tile.grow_to(pivot.column * depth, zero_block)
      for plane in 0..depth {
        work.swap((first + at) * depth + plane, pivot.row * depth + plane)
        tile.push(replace(edit work[(first + at) * depth + plane], zero_block))
      }
    }

    put_word(edit work, depth, word, lanes)
    if columns > width {
      tile.grow_to(width * depth, zero_block)
      for edit words in tile { words[word] = 0 }
      make_picks(edit picks, [WordColumn { blocks: work, word }; 3], tiling)
      add_tile(edit work, picks, picks[picks.size / 2..], tile, tiling, edit lines)
    }
  }

  rows.truncate(pivots.size)
  work.truncate(pivots.size * depth)
  Panel { pivots: Selection.of(pivots), rows, reduced: Matrix.of_strip(field, columns, work) }
}

// Nothing is proved of a panel's cells, so they're checked on their way into a matrix.
fn Matrix.of_strip(field: Field, columns: Size, take cells: List<Block>) -> Matrix {
  require 0 < columns <= 8 * word_width(field)

  if not are_packed(field, cells, columns) { panic("elimination has a bug: it made a bad cell") }
  rows = cells.size / planes(field)
  Matrix { field, rows, columns, blocks: cells }
}

simd fn are_packed(field: Field, cells: [Block], columns: Size) -> Bool {
  require columns <= 8 * word_width(field)
  claim if result {
    every row in 0..count_of(field, cells) { is_packed(field, cell_at(field, cells, row), columns) }
  }

  (used, remainders) = (low_bits(columns * entry_bits(field)), field.multiples()[1])
  depth = planes(field)
  for row in 0..cells.size / depth {
    (first, last) = (cells[row * depth], cells[(row + 1) * depth - 1])
    var stray = zero_block
    for lane in 0..8 {
      stray[lane] = ((first[lane] | last[lane]) & ~used[lane])
        | if depth == 2 { first[lane] & last[lane] } else { 0 }
    }

    if not block.is_zero_block(stray) { return false }
    if entry_bits(field) == 4 and block.map_nibbles(first, remainders) != first { return false }
    prove every at in 0..512 {
      (bit_of(used, at) or not (bit_of(first, at) or bit_of(last, at)))
        and not (depth == 2 and bit_of(first, at) and bit_of(last, at))
    }

    proof bits_are_packed(field, Cell { first, last }, columns)
  }

  true
}

fn put_word(edit cells: [Block], depth: Size, word: Size, lanes: [Block]) {
  for row in 0..cells.size / depth {
    for plane in 0..depth {
      cells[row * depth + plane][word] = lanes[row / 8 * depth + plane][row % 8]
    }
  }
}

// An entry of a word, and the row that was swapped up to supply it.
type Pivot { column: Size, row: Size }

// Takes every pivot that the rows in `first..count` have in this word. `lanes` has a cell for each
// eight rows.
simd fn reduce_word(field: Field, edit lanes: [Block], first: Size, count: Size) -> List<Pivot> {
  (depth, bits) = (planes(field), entry_bits(field))
  var found = List<Pivot>(), possible = u64.max_value()
  found.reserve(min(count - first, word_width(field)))
  while possible != 0 and first + found.size < count {
    (top, shift) = (first + found.size, possible.trailing_zeros() & (64 - bits))
    mask = ((u64(1) << bits) - 1) << shift
    var row = top, seen: u64 = 0
    while row < count {
      seen |= lanes[row / 8 * depth][row % 8] | lanes[(row / 8 + 1) * depth - 1][row % 8]
      if seen & mask != 0 { break }
      row += 1
    }

    possible &= ~mask
    if row == count {
      // A later column that's zero in all these rows will stay so.
      possible = seen & (u64.max_value() <<% shift)
      continue
    }

    var source = [u64(0); 2]
    for plane in 0..depth {
      displaced = lanes[top / 8 * depth + plane][top % 8]
      source[plane] = replace(edit lanes[row / 8 * depth + plane][row % 8], displaced)
    }

    reduced = match field {
      :gf2 => clear_bit(edit lanes, source, mask)
      :gf3 => clear_trit(edit lanes, source, mask)
      :gf5 | :gf7 | :gf11 | :gf13 => [clear_nibble(field, edit lanes, source[0], shift), 0]
    }

    for plane in 0..depth { lanes[top / 8 * depth + plane][top % 8] = reduced[plane] }
    found.push(Pivot { column: shift / bits, row })
  }

  found
}

// These three scale the source so that its pivot is -1, and add to each lane the multiple that
// clears the pivot's column. They leave that column with the multiple of the source that was added,
// and return the scaled source, with its own multiple there.

inline fn clear_bit(edit lanes: [Block], source: [u64; 2], mask: u64) -> [u64; 2] {
  added = source[0] & ~mask
  for at in 0..lanes.size {
    var words = lanes[at]
    for lane in 0..8 {
      words[lane] = if words[lane] & mask != 0 { words[lane] ^ added } else { words[lane] }
    }

    lanes[at] = words
  }

  source
}

inline fn clear_trit(edit lanes: [Block], source: [u64; 2], mask: u64) -> [u64; 2] {
  (up, down) = if source[0] & mask != 0 {
    (source[1], source[0] ^ mask)
  } else {
    (source[0], source[1] ^ mask)
  }

  added_up = up | (source[0] & mask)
  for at in 0..lanes.size / 2 {
    var ones = lanes[2 * at]
    var twos = lanes[2 * at + 1]
    var added_ones = zero_block
    var added_twos = zero_block
    for lane in 0..8 {
      (is_one, is_two) = (ones[lane] & mask != 0, twos[lane] & mask != 0)
      added_ones[lane] = if is_one { added_up } else if is_two { down } else { 0 }
      added_twos[lane] = if is_one { down } else if is_two { added_up } else { 0 }
    }

    block.add_trits(edit ones, edit twos, added_ones, added_twos)
    (lanes[2 * at], lanes[2 * at + 1]) = (ones, twos)
  }

  [up | (source[1] & mask), down | (source[0] & mask)]
}

inline fn clear_nibble(field: Field, edit lanes: [Block], source: u64, shift: Size) -> u64 {
  require shift <= 60

  (order, products) = (field.order, field.multiples())
  scale = order - field.invert(u8((source >> shift) & 15))
  var scaled = block.map_nibbles([source; 8], products[scale])[0]
  put_bits(edit scaled, 15, scale, shift)
  added = [scaled - (u64(1) << shift); 8]
  var multiples = [u64(0); 16]
  for factor in 1..order {
    multiples[factor] = block.map_nibbles(added, products[factor])[0]
  }

  for at in 0..lanes.size {
    var chosen = zero_block
    for lane in 0..8 {
      chosen[lane] = multiples[Int((lanes[at][lane] >> shift) & 15)]
    }

    lanes[at] = block.add_nibbles(lanes[at], chosen, order)
  }

  scaled
}
