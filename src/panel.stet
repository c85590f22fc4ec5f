// Finds the pivots of one strip, and how to reduce the rows that have them.
//
// This is Gauss-Jordan elimination in place: once a column has been cleared, it's used to record
// how much of its pivot's original row is in each row. It works on one word of every row at a time,
// with a row in each lane, and then brings the other words up to date with one tile of a product.
part of matrix

type Panel {
  // The pivot columns, and the row that each comes from.
  pivots: Selection,
  rows: List<Int>,
  // In the free columns, minus those rows' reduced row echelon form. In the pivot columns, the
  // matrix that takes the rows to that.
  reduced: Matrix,
}

// One of a matrix's strips, from `top` down. Its rows and columns are counted from its own corner.
type Strip { matrix: read Matrix, index: Size, top: Size }

fn Matrix.strip_below(self, index: Size, top: Size) -> Strip { Strip { matrix: self, index, top } }

// Treats the whole of a narrow matrix as a strip.
fn Matrix.as_one_strip(self) -> Strip {
  require @strips() == 1

  @strip_below(0, 0)
}

fn Strip.rows(self) -> Size { @matrix.rows - @top }

// Returns which of the matrix's columns it has.
fn Strip.columns(self) -> Selection { @matrix.columns_of(@index) }

fn Strip.width(self) -> Size {
  min(@matrix.columns_from(@index), strip_width(@matrix.field))
}

fn Strip.cells(self) -> [Block] { @matrix.band(@index, @top, @matrix.rows) }

fn Strip.columns_at(self, chosen: Selection) -> Matrix {
  @matrix.part(@top, @matrix.rows, @columns().at(chosen))
}

// With this many rows to spare, random rows nearly always have all of a strip's pivots.
const spare_rows = 8

// Looks for the pivots in the first rows, then in samples, and then in all the rest. It usually
// stops at the first.
fn Strip.panel(self) -> Panel {
  sample_size = @width() + spare_rows
  first = first_nonzero_rows(@matrix.field, @cells(), sample_size)
  are_rest_zero = first.size < sample_size
  panel = @panel_among(first)
  if are_rest_zero { panel } else { @completed(@improved_by_samples(panel, sample_size)) }
}

fn Strip.panel_among(self, take rows: List<Int>) -> Panel {
  Panel.among(@matrix.field, @cells(), @width(), rows)
}

// Each sample that finds something costs another panel. So once the rows that the panel misses
// would only fill this many samples, it's cheaper to find them all and make one panel of them.
const samples_taken_at_once = 4

// Neighboring rows may all be alike, so this adds rows from all over the strip, until a sample
// shows that few have anything new. No answer depends on the samples.
fn Strip.improved_by_samples(self, take panel: Panel, sample_size: Size) -> Panel {
  var rng = random.new(0)

  // Each row of a sample stands for `step` of the strip's.
  (step, few_rows) = (@rows() / sample_size, samples_taken_at_once * sample_size)
  while not panel.is_full() and step * sample_size > few_rows {
    sample = List.filled_by(sample_size, at => at * step + rng.below(step))
    chosen = Matrix.of_strip(@matrix.field, @width(), cells_at(@matrix.field, @cells(), sample))
    missed = chosen.as_one_strip().rows_missed_by(panel).map(place => sample[place])
    if step * missed.size <= few_rows { break }
    panel = @panel_among(panel.rows + missed)
  }

  panel
}

// Adds every row that the panel misses, which takes a pass over the strip.
fn Strip.completed(self, take panel: Panel) -> Panel {
  if panel.is_full() { return panel }
  missed = @rows_missed_by(panel)
  if missed.is_empty() { panel } else { @panel_among(panel.rows + missed) }
}

fn Panel.is_full(self) -> Bool { @pivots.size == @reduced.columns }

// Returns the rows that aren't combinations of the panel's.
fn Strip.rows_missed_by(self, panel: Panel) -> List<Int> {
  free = panel.pivots.complement(panel.reduced.columns)
  var rest = @columns_at(free)
  rest.add_product(@columns_at(panel.pivots), panel.reduced.columns_at(free))
  first_nonzero_rows(rest.field, rest.blocks, rest.rows)
}

fn cells_at(field: Field, cells: [Block], rows: [Int]) -> List<Block> {
  plane_count = planes(field)
  var chosen = List.filled(rows.size * plane_count, zero_block)
  for place, row in rows {
    for plane in 0..plane_count {
      chosen[place * plane_count + plane] = cells[row * plane_count + plane]
    }
  }

  chosen
}

simd fn first_nonzero_rows(field: Field, cells: [Block], most: Size) -> List<Int> {
  var found = List<Int>()
  found.reserve(min(most, cells.size))
  plane_count = planes(field)
  for row in 0..cells.size / plane_count {
    if block.is_zero_block(cells[row * plane_count])
        and block.is_zero_block(cells[(row + 1) * plane_count - 1]) {
      continue
    }

    found.push(row)
    if found.size == most { break }
  }

  found
}

fn Panel.among(field: Field, cells: [Block], columns: Size, take rows: List<Int>) -> Panel {
  (plane_count, width, count) = (planes(field), word_width(field), rows.size)
  var work = cells_at(field, cells, rows), pivots = List<Int>()
  tiling = one_word_tiling(field, count)
  var lanes = List.filled(count.ceil_div(8) * plane_count, zero_block), lines = List<Block>()
  var keys = List.filled(2 * count.round_up(8), u64(0)), tile = List<Block>()
  for word in 0..columns.ceil_div(width) {
    first = pivots.size
    if first == count { break }
    for row in 0..count {
      for plane in 0..plane_count {
        lanes[row / 8 * plane_count + plane][row % 8] = work[row * plane_count + plane][word]
      }
    }

    found = reduce_word(field, edit lanes, first, count)
    if found.is_empty() { continue }

    // The pivots' rows move to the tile, where the word's entries can choose them.
    tile.clear()
    for at, pivot in found {
      pivots.push(word * width + pivot.column)
      rows.swap(first + at, pivot.row)
      tile.grow_to(pivot.column * plane_count, zero_block)
      for plane in 0..plane_count {
        work.swap((first + at) * plane_count + plane, pivot.row * plane_count + plane)
        tile.push(replace(edit work[(first + at) * plane_count + plane], zero_block))
      }
    }

    put_word(edit work, plane_count, word, lanes)
    if columns > width {
      tile.grow_to(width * plane_count, zero_block)
      for edit words in tile { words[word] = 0 }
      make_keys(edit keys, [WordColumn { blocks: work, word }; 3], tiling)
      add_tile(edit work, keys, keys[keys.size / 2..], tile, tiling, edit lines)
    }
  }

  rows.truncate(pivots.size)
  work.truncate(pivots.size * plane_count)
  Panel { pivots: Selection.of(pivots), rows, reduced: Matrix.of_strip(field, columns, work) }
}

// Nothing is proved of a panel's cells, so they're checked on their way into a matrix.
fn Matrix.of_strip(field: Field, columns: Size, take cells: List<Block>) -> Matrix {
  require 0 < columns <= strip_width(field)

  if not are_packed(field, cells, columns) { panic("elimination has a bug: it made a bad cell") }
  rows = cells.size / planes(field)
  Matrix { field, rows, columns, blocks: cells }
}

simd fn are_packed(field: Field, cells: [Block], columns: Size) -> Bool {
  require columns <= strip_width(field)
  claim if result {
    every row in 0..count_of(field, cells) { is_packed(field, cell_at(field, cells, row), columns) }
  }

  (used, remainders) = (low_bits(columns * entry_bits(field)), field.multiples()[1])
  plane_count = planes(field)
  for row in 0..cells.size / plane_count {
    (first, last) = (cells[row * plane_count], cells[(row + 1) * plane_count - 1])
    var stray = zero_block
    for lane in 0..8 {
      stray[lane] = ((first[lane] | last[lane]) & ~used[lane])
        | if plane_count == 2 { first[lane] & last[lane] } else { 0 }
    }

    if not block.is_zero_block(stray) { return false }
    if entry_bits(field) == 4 and block.map_nibbles(first, remainders) != first { return false }
    prove every at in 0..512 {
      (bit_of(used, at) or not (bit_of(first, at) or bit_of(last, at)))
        and not (plane_count == 2 and bit_of(first, at) and bit_of(last, at))
    }

    proof bits_are_packed(field, Cell { first, last }, columns)
  }

  true
}

fn put_word(edit cells: [Block], plane_count: Size, word: Size, lanes: [Block]) {
  for row in 0..cells.size / plane_count {
    for plane in 0..plane_count {
      cells[row * plane_count + plane][word] = lanes[row / 8 * plane_count + plane][row % 8]
    }
  }
}

// An entry of a word, and the row that was swapped up to supply it.
type Pivot { column: Size, row: Size }

// Takes every pivot that the rows in `first..count` have in this word. `lanes` has a cell for each
// eight rows.
simd fn reduce_word(field: Field, edit lanes: [Block], first: Size, count: Size) -> List<Pivot> {
  (plane_count, bits) = (planes(field), entry_bits(field))
  var found = List<Pivot>(), possible = u64.max_value()
  found.reserve(min(count - first, word_width(field)))
  while possible != 0 and first + found.size < count {
    (top, shift) = (first + found.size, possible.trailing_zeros() & (64 - bits))
    mask = ((u64(1) << bits) - 1) << shift
    var row = top, seen: u64 = 0
    while row < count {
      seen |= lanes[row / 8 * plane_count][row % 8]
        | lanes[(row / 8 + 1) * plane_count - 1][row % 8]
      if seen & mask != 0 { break }
      row += 1
    }

    possible &= ~mask
    if row == count {
      // A later column that's zero in all these rows will stay so.
      possible = seen & (u64.max_value() <<% shift)
      continue
    }

    var source = [u64(0); 2]
    for plane in 0..plane_count {
      displaced = lanes[top / 8 * plane_count + plane][top % 8]
      source[plane] = replace(edit lanes[row / 8 * plane_count + plane][row % 8], displaced)
    }

    reduced = match field {
      :gf2 => clear_bit(edit lanes, source, mask)
      :gf3 => clear_trit(edit lanes, source, mask)
      :gf5 | :gf7 | :gf11 | :gf13 => [clear_nibble(field, edit lanes, source[0], shift), 0]
    }

    for plane in 0..plane_count {
      lanes[top / 8 * plane_count + plane][top % 8] = reduced[plane]
    }

    found.push(Pivot { column: shift / bits, row })
  }

  found
}

// These three scale the source so that its pivot is -1, and add to each lane the multiple that
// clears the pivot's column. They leave that column with the multiple of the source that was added,
// and return the scaled source, with its own multiple there.

inline fn clear_bit(edit lanes: [Block], source: [u64; 2], mask: u64) -> [u64; 2] {
  added = source[0] & ~mask
  for at in 0..lanes.size {
    var words = lanes[at]
    for lane in 0..8 {
      words[lane] = if words[lane] & mask != 0 { words[lane] ^ added } else { words[lane] }
    }

    lanes[at] = words
  }

  source
}

inline fn clear_trit(edit lanes: [Block], source: [u64; 2], mask: u64) -> [u64; 2] {
  (up, down) = if source[0] & mask != 0 {
    (source[1], source[0] ^ mask)
  } else {
    (source[0], source[1] ^ mask)
  }

  added_up = up | (source[0] & mask)
  for at in 0..lanes.size / 2 {
    var ones = lanes[2 * at]
    var twos = lanes[2 * at + 1]
    var added_ones = zero_block
    var added_twos = zero_block
    for lane in 0..8 {
      (is_one, is_two) = (ones[lane] & mask != 0, twos[lane] & mask != 0)
      added_ones[lane] = if is_one { added_up } else if is_two { down } else { 0 }
      added_twos[lane] = if is_one { down } else if is_two { added_up } else { 0 }
    }

    block.add_trits(edit ones, edit twos, added_ones, added_twos)
    (lanes[2 * at], lanes[2 * at + 1]) = (ones, twos)
  }

  [up | (source[1] & mask), down | (source[0] & mask)]
}

inline fn clear_nibble(field: Field, edit lanes: [Block], source: u64, shift: Size) -> u64 {
  require shift <= 60

  (order, products) = (field.order, field.multiples())
  scale = order - field.invert(u8((source >> shift) & 15))
  var scaled = block.map_nibbles([source; 8], products[scale])[0]
  put_bits(edit scaled, 15, scale, shift)
  added = [scaled - (u64(1) << shift); 8]
  var multiples = [u64(0); 16]
  for factor in 1..order {
    multiples[factor] = block.map_nibbles(added, products[factor])[0]
  }

  for at in 0..lanes.size {
    var chosen = zero_block
    for lane in 0..8 {
      chosen[lane] = multiples[Int((lanes[at][lane] >> shift) & 15)]
    }

    lanes[at] = block.add_nibbles(lanes[at], chosen, order)
  }

  scaled
}
