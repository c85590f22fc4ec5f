// Products by tiles of precomputed sums (the "four Russians" method).
//
// Each strip of the right matrix is cut into tiles. A tile becomes up to sixteen tables, each with
// a line for every combination of `depth` of its rows. One vector addition then does the work of
// `depth` multiplications in each of a cell's entries. The left matrix only chooses what to add,
// with one byte, a "pick", for each table.
part of matrix

type Tiling {
  field: Field,
  depth: Size,
  // How many lines a table has.
  lines: Size,
  // How many words of a left row go with one tile.
  words: Size,
}

fn Tiling.new(field: Field, depth: Size) -> Tiling {
  words = if entry_bits(field) == 4 { depth } else if depth == 8 { 2 } else { 1 }
  Tiling { field, depth, lines: Int(field.order).pow(depth), words }
}

inline fn Tiling.height(self) -> Size { @words * word_width(@field) }

inline fn Tiling.tables(self) -> Size { @height().ceil_div(@depth) }

// A deeper table takes longer to fill, but fewer are needed. `add_lines` has a case for each of
// these.
table depths(field: Field) -> [Size; 3] {
  :gf2                   => [4, 6, 8]
  :gf3                   => [4, 5, 5]
  :gf5                   => [1, 2, 3]
  :gf7 or :gf11 or :gf13 => [1, 2, 2]
}

const tilings: List<List<Tiling>> =
  Field.all.map(field => depths(field).map(depth => Tiling(field, depth)))

// Returns the cheapest tiling for a left matrix of this size.
fn tiling_for(field: Field, rows: Size, columns: Size) -> Tiling {
  tilings[Int(field)].min_by(tiling => tiling.cost(rows, columns)) else panic("every field has one")
}

// Returns the cost of one strip of a product whose left matrix has this size.
fn Tiling.cost(self, rows: Size, columns: Size) -> Int {
  (to_fill, to_add) = tenths_for_a_line(@field)
  slower_cache = if @lines > 64 { 3 } else { 0 }
  filled = (columns.ceil_div(@depth) + @tables() / 2) * @lines
  added = columns.ceil_div(@height()) * @tables() * rows
  (filled * to_fill + added * (to_add + slower_cache)) / 10 + 500
}

// The costs of filling a line and of adding one, in tenths.
table tenths_for_a_line(field: Field) -> (Int, Int) {
  :gf2           => (15, 13)
  :gf3           => (35, 25)
  :gf5 or :gf7   => (35, 15)
  :gf11 or :gf13 => (35, 20)
}

fn Matrix.add_product_by_tables(edit self, left: Matrix, right: Matrix, tiling: Tiling) {
  tiles = left.columns.ceil_div(tiling.height())
  stride = 2 * @rows.round_up(8)

  // Picks take as much room as the matrix that they come from, so they're made a slab at a time.
  slab = tiles.ceil_div((tiles * stride).ceil_div(most_pick_words))
  var picks = List.filled(slab * stride, u64(0))
  for first in 0..tiles by slab {
    count = min(slab, tiles - first)
    picks.truncate(count * stride)
    if 2 * picks.size < least_shared_cost {
      for tile in 0..count {
        make_picks(edit picks.chunk(tile, stride), left, first + tile, tiling)
      }
    } else {
      picks.parallel_chunks(
        stride,
        (at, edit words) => make_picks(edit words, left, first + at / stride, tiling),
      )
    }

    @edit_bands(tiling.cost(@rows, count * tiling.height()) / @rows, (strip, top, edit sums) => {
      var lines = List<Block>()
      for tile in 0..count {
        rows = right.band(
          strip,
          (first + tile) * tiling.height(),
          min((first + tile + 1) * tiling.height(), right.rows),
        )
        words = picks.chunk(tile, stride)
        add_tile(edit sums, words[top..], words[stride / 2 + top..], rows, tiling, edit lines)
      }
    })
  }
}

const most_pick_words = 1 << 18

// Writes a word with the picks from the first eight tables for each row, and then a word with those
// from the other eight for each row.
simd fn make_picks(edit picks: [u64], left: Matrix, tile: Size, tiling: Tiling) {
  (half, order) = (picks.size / 2, tiling.field.order)
  words = [
    left.word_column(tile * tiling.words),
    left.word_column(tile * tiling.words + 1),
    left.word_column(tile * tiling.words + 2),
  ]
  for top in 0..half by 8 {
    (low, high) = match tiling.field {
      :gf2 if tiling.depth == 8 => (words[0].eight<1>(top), words[1].eight<1>(top))
      :gf2 => spread(words[0].eight<1>(top), tiling.depth)
      :gf3 => {
        ones = spread(words[0].eight<2>(2 * top), tiling.depth)
        twos = spread(words[0].eight<2>(2 * top + 1), tiling.depth)
        (in_base_three(ones.0, twos.0), in_base_three(ones.1, twos.1))
      }
      :gf5 | :gf7 | :gf11 | :gf13 => {
        var even = zero_block, odd = zero_block
        add_digits(edit even, edit odd, words[0].eight<1>(top), 1)
        if tiling.depth >= 2 {
          add_digits(edit even, edit odd, words[1].eight<1>(top), order)
        }

        if tiling.depth >= 3 {
          add_digits(edit even, edit odd, words[2].eight<1>(top), order * order)
        }

        (even, odd)
      }
    }

    picks[top..top + 8].copy_from(low)
    picks[half + top..half + top + 8].copy_from(high)
  }
}

// A pick is below 256, so nothing carries from one byte into the next.
inline fn add_digits(edit even: Block, edit odd: Block, nibbles: Block, weight: u8) {
  for lane in 0..8 {
    even[lane] += (nibbles[lane] & block.low_nibbles) * weight
    odd[lane] += ((nibbles[lane] >> 4) & block.low_nibbles) * weight
  }
}

// One word of each cell in a strip.
type WordColumn { blocks: [Block], word: Size }

inline fn Matrix.word_column(self, index: Size) -> WordColumn {
  blocks = if index / 8 < @strips() { @band(index / 8, 0, @rows) } else { @blocks[..0] }
  WordColumn { blocks, word: index % 8 }
}

// Returns one word from each of eight blocks that are `step` apart, with zeros past the last block.
inline fn WordColumn.eight<step>(self, first: Size) -> Block {
  var words = zero_block
  if first + 7 * step < @blocks.size {
    for lane in 0..8 { words[lane] = @blocks[first + lane * step][@word] }
  } else {
    for lane in 0..8 {
      if first + lane * step < @blocks.size { words[lane] = @blocks[first + lane * step][@word] }
    }
  }

  words
}

// Cuts each word into sixteen groups of `depth` bits, and gives each group a byte.
inline fn spread(words: Block, depth: Size) -> (Block, Block) {
  require 1 <= depth <= 7

  var high = zero_block
  for lane in 0..8 { high[lane] = words[lane] >> (8 * depth) }
  (spread_eight(words, depth), spread_eight(high, depth))
}

inline fn spread_eight(words: Block, depth: Size) -> Block {
  require 1 <= depth <= 7

  fours = (u64(1) << (4 * depth)) - 1
  twos = ((u64(1) << (2 * depth)) - 1) * 0x1_0000_0001
  ones = ((u64(1) << depth) - 1) * 0x1_0001_0001_0001
  var bytes = words
  for lane in 0..8 {
    halves = (words[lane] & fours) | (((words[lane] >> (4 * depth)) & fours) <<% 32)
    quarters = (halves & twos) | (((halves >> (2 * depth)) & twos) <<% 16)
    bytes[lane] = (quarters & ones) | (((quarters >> depth) & ones) <<% 8)
  }

  bytes
}

// Each number's binary digits, read in base three.
const ternary: [u8; 32] = [
  0, 1, 3, 4, 9, 10, 12, 13, 27, 28, 30, 31, 36, 37, 39, 40,
  81, 82, 84, 85, 90, 91, 93, 94, 108, 109, 111, 112, 117, 118, 120, 121,
]

inline fn in_base_three(ones: Block, twos: Block) -> Block {
  var picks = block.bytes_of(ones)
  doubled = block.bytes_of(twos)
  for lane in 0..64 {
    half = ternary[Int(doubled[lane] & 31)]
    picks[lane] = ternary[Int(picks[lane] & 31)] +% half +% half
  }

  block.block_of(picks)
}

// Adds the picked combinations of a tile's rows to each sum. `lines` is scratch space for the
// tables.
fn add_tile(
  edit sums: [Block],
  low: [u64],
  high: [u64],
  rows: [Block],
  tiling: Tiling,
  edit lines: List<Block>,
) {
  // Echelon forms and changes of basis have large corners of zeros.
  if block.are_zero(rows) { return }
  depth = planes(tiling.field)
  var start = 0, end = sums.size / depth
  while start < end and low[start] | high[start] == 0 { start += 1 }
  while start < end and low[end - 1] | high[end - 1] == 0 { end -= 1 }
  if start == end { return }

  // With room for any byte as a pick, picks need no bounds checks.
  lines.grow_to(((tiling.tables() - 1) * tiling.lines + 256) * depth, zero_block)
  fill_tables(edit lines, rows, tiling)
  add_lines(edit sums[start * depth..end * depth], low[start..end], high[start..end], lines, tiling)
}

// Line 0 of each table stays zero. Where a tile is short, the lines for its missing rows keep their
// old values, but those are never picked, since the left matrix is padded with zeros.
simd fn fill_tables(edit tables: [Block], rows: [Block], tiling: Tiling) {
  field = tiling.field
  order = field.order
  for index in 0..tiling.tables() {
    edit lines = tables.chunk(index, tiling.lines * planes(field))
    var filled = 1
    for digit in 0..tiling.depth {
      // This is the order in which `make_picks` finds the entries.
      row = if entry_bits(field) == 1 {
        index * tiling.depth + digit
      } else {
        16 * digit + 2 * (index % 8) + index / 8
      }

      if row * planes(field) >= rows.size { break }
      match field {
        :gf2 => {
          added = copy rows[row]
          for line in 0..filled {
            var sum = lines[line]
            block.add_bits(edit sum, added)
            lines[filled + line] = sum
          }
        }
        :gf3 => {
          (added_ones, added_twos) = (rows[2 * row], rows[2 * row + 1])
          for line in 0..filled {
            var ones = lines[2 * line], twos = lines[2 * line + 1]
            for factor in 1..3 {
              block.add_trits(edit ones, edit twos, added_ones, added_twos)
              at = 2 * (factor * filled + line)
              (lines[at], lines[at + 1]) = (ones, twos)
            }
          }
        }
        :gf5 | :gf7 | :gf11 | :gf13 => for factor in 1..order {
          added = block.map_nibbles(rows[row], field.multiples()[factor])
          for line in 0..filled {
            lines[factor * filled + line] = block.add_nibbles(lines[line], added, order)
          }
        }
      }

      filled *= order
    }
  }
}

// Adds one line of each table to each sum. Nearly all of a large product's time is spent here, so
// each size of table has its own copy of the code.
fn add_lines(edit sums: [Block], low: [u64], high: [u64], lines: [Block], tiling: Tiling) {
  match tiling.lines {
    16 => add_bit_lines<16, 16>(edit sums, low, high, lines)
    64 => add_bit_lines<64, 11>(edit sums, low, high, lines)
    256 => add_bit_lines<256, 16>(edit sums, low, high, lines)
    81 => add_trit_lines<81, 16>(edit sums, low, high, lines)
    243 => add_trit_lines<243, 13>(edit sums, low, high, lines)
    5 => add_nibble_lines<5, 3>(edit sums, low, high, lines, :gf5)
    25 => add_nibble_lines<25, 3>(edit sums, low, high, lines, :gf5)
    125 => add_nibble_lines<125, 3>(edit sums, low, high, lines, :gf5)
    7 => add_nibble_lines<7, 2>(edit sums, low, high, lines, :gf7)
    49 => add_nibble_lines<49, 2>(edit sums, low, high, lines, :gf7)
    11 => add_nibble_lines<11, 1>(edit sums, low, high, lines, :gf11)
    121 => add_nibble_lines<121, 1>(edit sums, low, high, lines, :gf11)
    13 => add_nibble_lines<13, 1>(edit sums, low, high, lines, :gf13)
    169 => add_nibble_lines<169, 1>(edit sums, low, high, lines, :gf13)
    else => panic("no tiling has tables of that size")
  }
}

inline fn pick(low: u64, high: u64, index: Int) -> u8 {
  u8.wrap((if index < 8 { low } else { high }) >> (8 * (index % 8)))
}

simd fn add_bit_lines<size, tables>(edit sums: [Block], low: [u64], high: [u64], lines: [Block]) {
  require low.size == sums.size, high.size == low.size, lines.size >= (tables - 1) * size + 256

  for row in 0..low.size {
    var sum = sums[row]
    for index in 0..tables {
      block.add_bits(edit sum, lines[index * size + pick(low[row], high[row], index)])
    }

    sums[row] = sum
  }
}

simd fn add_trit_lines<size, tables>(edit sums: [Block], low: [u64], high: [u64], lines: [Block]) {
  require 2 * low.size == sums.size, high.size == low.size
  require lines.size >= 2 * ((tables - 1) * size + 256)

  for row in 0..low.size {
    var ones = sums[2 * row], twos = sums[2 * row + 1]
    for index in 0..tables {
      at = 2 * (index * size + pick(low[row], high[row], index))
      block.add_trits(edit ones, edit twos, lines[at], lines[at + 1])
    }

    (sums[2 * row], sums[2 * row + 1]) = (ones, twos)
  }
}

// `group` entries can be added without leaving their nibble. Groups are added up as whole bytes,
// both as they are and moved down by a nibble. Each of those totals is one entry's sum, at most
// 17 * 12, plus 16 times the next entry's, and its low nibble is all that's needed to take that off
// the other.
simd fn add_nibble_lines<size, group>(
  edit sums: [Block],
  low: [u64],
  high: [u64],
  lines: [Block],
  field: Field,
) {
  require low.size == sums.size, high.size == low.size, lines.size >= 15 * size + 256

  remainders = Remainders(field)
  for row in 0..low.size {
    var even = [u8(0); 64], odd = [u8(0); 64], sum = copy sums[row]
    for index in 0..16 {
      if (index + 1) % group == 0 {
        add_both_ways(edit even, edit odd, sum)
        sum = zero_block
      }

      line = lines[index * size + pick(low[row], high[row], index)]
      for lane in 0..8 { sum[lane] = sum[lane] +% line[lane] }
    }

    add_both_ways(edit even, edit odd, sum)
    next = block.bytes_of(down_a_nibble(block.block_of(even)))
    for lane in 0..64 {
      even[lane] = even[lane] -% (odd[lane] <<% 4)
      odd[lane] = odd[lane] -% (next[lane] & 0xf0)
    }

    sums[row] = remainders.pack(even, odd)
  }
}

inline fn add_both_ways(edit even: Bytes, edit odd: Bytes, nibbles: Block) {
  (plain, moved) = (block.bytes_of(nibbles), block.bytes_of(down_a_nibble(nibbles)))
  for lane in 0..64 {
    even[lane] = even[lane] +% plain[lane]
    odd[lane] = odd[lane] +% moved[lane]
  }
}

inline fn down_a_nibble(nibbles: Block) -> Block {
  var moved = nibbles
  for lane in 0..8 { moved[lane] >>= 4 }
  moved
}
