// Matrix products, by tiles of precomputed sums (the "four Russians" method).
//
// The right matrix is cut into strips that are one block wide, and each strip into tiles of
// `8 * depth` rows. A tile becomes eight tables, each with every combination of `depth` of its
// rows. One vector addition then does the work of `depth` multiplications in each of a block's
// entries. The left matrix only chooses what to add, with one byte, a "pick", for each table.
part of matrix

type Block = [u8; block_size]

// A table has a line for every value of a byte, so a pick needs no bounds check.
type Tables = [[Block; 256]; 8]

// Timing shows that with fewer rows or columns on the left, filling tables costs more than it
// saves.
const smallest_side_for_tables = 16

pub fn Matrix.times(self, right: Matrix) -> Matrix {
  require right.field == @field, right.rows == @columns
  claim result.has_shape(@field, @rows, right.columns)

  var product = Matrix.zero(@field, @rows, right.columns)
  product.add_product(self, right)
  product
}

internal fn Matrix.add_product(edit self, left: Matrix, right: Matrix) {
  require left.has_shape(@field, @rows, right.rows), right.has_shape(@field, left.columns, @columns)

  if min(left.rows, left.columns) >= smallest_side_for_tables {
    @add_product_by_tables(left, right)
  } else {
    @add_product_by_rows(left, right)
  }
}

fn Matrix.add_product_by_rows(edit self, left: Matrix, right: Matrix) {
  field = @field
  for row in 0..@rows {
    if field is not :gf2 {
      for inner, factor in left.row(row)[..left.columns] {
        field.add_scaled(edit @row(row), right.row(inner), factor)
      }

      continue
    }

    // A branch on each bit would be mispredicted half the time, so this goes from one 1 to the
    // next.
    for first in 0..left.columns by 64 {
      var ones = left.row(row).load_le64(first / 8)
      while ones != 0 {
        field.add_scaled(edit @row(row), right.row(first + ones.trailing_zeros()), 1)
        ones &= ones - 1
      }
    }
  }
}

fn Matrix.add_product_by_tables(edit self, left: Matrix, right: Matrix) {
  depth = table_depth(@field, @rows)
  picks = picks_of(left, depth)
  var tables: Box<Tables> = Box.of([[[u8(0); block_size]; 256]; 8])

  // A strip is summed in a list of its own, where its blocks are adjacent and stay in the cache.
  var sums = List.filled(@rows, [u8(0); block_size])
  for strip in 0..@stride by block_size {
    for row, edit sum in sums { sum = @block(row, strip) }
    for tile in 0..right.rows.ceil_div(8 * depth) {
      top = tile * 8 * depth

      // Echelon forms and permutations are mostly tiles of zeros.
      if is_zero_tile(right, top, min(top + 8 * depth, right.rows), strip) { continue }
      fill_tables(edit tables, right, top, strip, depth)
      add_picked(@field, edit sums, picks[tile * @rows..(tile + 1) * @rows], tables)
    }

    for row, sum in sums { @row(row)[strip..strip + block_size].copy_from(sum) }
  }
}

inline fn Matrix.block(self, row: Int, start: Int) -> Block {
  var block = [u8(0); block_size]
  at = row * @stride + start
  block.copy_from(@bytes[at..at + block_size])
  block
}

// Returns how many rows a table combines. A deeper one takes longer to fill, but fewer are needed.
fn table_depth(field: Field, rows: Int) -> Int {
  if field is :gf2 { return 8 }

  order = Int(field.order)
  var depth = 1, lines = order
  while lines * order <= 256 {
    cost = 2 * lines + rows
    deeper_cost = 2 * lines * order + rows
    if deeper_cost * depth >= cost * (depth + 1) { break }
    depth += 1
    lines *= order
  }

  depth
}

// Returns which of a tile's rows a table has as one digit of its picks. The order is chosen so that
// `picks_of` can work out all eight picks at once, from whole words of the left matrix.
inline fn tile_row(field: Field, table_index: Int, digit: Int) -> Int {
  if field is :gf2 { 8 * table_index + digit } else { 8 * digit + table_index }
}

// Returns a word of eight picks for each tile and each row of the left matrix, tile by tile.
fn picks_of(left: Matrix, depth: Int) -> List<u64> {
  words_in_tile = if left.field is :gf2 { 1 } else { depth }
  words = (left.columns * entry_bits(left.field)).ceil_div(64)
  tiles = words.ceil_div(words_in_tile)
  order = u64(left.field.order)
  var picks = List.filled(tiles * left.rows, u64(0))
  for row in 0..left.rows {
    entries = left.row(row)
    for tile in 0..tiles {
      // A pick is below 256, so nothing carries from one byte into the next.
      var word: u64 = 0
      for at in reverse tile * words_in_tile..min((tile + 1) * words_in_tile, words) {
        word = word * order + entries.load_le64(8 * at)
      }

      picks[tile * left.rows + row] = word
    }
  }

  picks
}

simd fn is_zero_tile(right: Matrix, top: Int, bottom: Int, strip: Int) -> Bool {
  for row in top..bottom {
    block = right.block(row, strip)
    var bits: u8 = 0
    for lane in 0..block_size { bits |= block[lane] }
    if bits != 0 { return false }
  }

  true
}

// Line 0 of each table stays zero. Where the last tile is short, the lines for its missing rows
// keep their old values, but those are never picked, since the left matrix is padded with zeros.
simd fn fill_tables(edit tables: Tables, right: Matrix, top: Int, strip: Int, depth: Int) {
  field = right.field
  order = field.order
  for table_index in 0..8 {
    edit lines = tables[table_index]
    var filled = 1
    for digit in 0..depth {
      row = top + tile_row(field, table_index, digit)
      if row >= right.rows { break }
      block = right.block(row, strip)
      for line in filled..filled * order {
        var sum = lines[line - filled]
        if field is :gf2 {
          for lane in 0..block_size { sum[lane] ^= block[lane] }
        } else {
          for lane in 0..block_size { sum[lane] = step_down(sum[lane] +% block[lane], order) }
        }

        lines[line] = sum
      }

      filled *= order
    }
  }
}

// Adds one line of each table to each sum. Nearly all of a large product's time is spent here.
simd fn add_picked(field: Field, edit sums: [Block], picks: [u64], tables: Tables) {
  require picks.size == sums.size

  if field is :gf2 {
    for row in 0..sums.size {
      var sum = sums[row]
      for table_index in 0..8 {
        pick = u8.wrap(picks[row] >> (8 * table_index))
        for lane in 0..block_size { sum[lane] ^= tables[table_index][pick][lane] }
      }

      sums[row] = sum
    }

    return
  }

  order = field.order
  (twice, four_times, eight_times) = (2 * order, 4 * order, 8 * order)
  for row in 0..sums.size {
    // Nine entries add up to at most 108, so they fit in a byte and are only reduced at the end.
    var sum = sums[row]
    for table_index in 0..8 {
      pick = u8.wrap(picks[row] >> (8 * table_index))
      for lane in 0..block_size { sum[lane] = sum[lane] +% tables[table_index][pick][lane] }
    }

    for lane in 0..block_size {
      below_four_times = step_down(step_down(sum[lane], eight_times), four_times)
      sum[lane] = step_down(step_down(below_four_times, twice), order)
    }

    sums[row] = sum
  }
}
