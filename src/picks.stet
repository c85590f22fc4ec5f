// Turns the left matrix of a product into picks from tables (see tables.stet), eight rows at a
// time.
part of matrix

// For each row, a word with the picks from a tile's first eight tables, and one with the rest.
type Picks { low: [u64], high: [u64] } where low.size == high.size

inline fn Picks.at(self, row: Int, index: Int) -> u8 {
  require 0 <= row < @low.size, 0 <= index < 16
  claim result
      == if index < 8 { byte_of(@low[row], index) } else { byte_of(@high[row], index - 8) } by {
    cases index
  }

  u8.wrap((if index < 8 { @low[row] } else { @high[row] }) >> (8 * (index % 8)))
}

fn picks_of(left: Matrix, tile: Size, tiling: Tiling) -> List<u64> {
  var picks = List.filled(2 * left.rows.round_up(8), u64(0))
  first = tile * tiling.words
  words = [left.word_column(first), left.word_column(first + 1), left.word_column(first + 2)]
  make_picks(edit picks, words, tiling)
  picks
}

// Writes a tile's low words, and then its high words.
simd fn make_picks(edit picks: [u64], words: [WordColumn; 3], tiling: Tiling) {
  (half, order) = (picks.size / 2, tiling.field.order)
  for top in 0..half by 8 {
    (low, high) = match tiling.field {
      :gf2 if tiling.depth == 8 => (words[0].eight<1>(top), words[1].eight<1>(top))
      :gf2 => spread(words[0].eight<1>(top), tiling.depth)
      :gf3 => {
        ones = spread(words[0].eight<2>(2 * top), tiling.depth)
        twos = spread(words[0].eight<2>(2 * top + 1), tiling.depth)
        (in_base_three(ones.0, twos.0), in_base_three(ones.1, twos.1))
      }
      :gf5 | :gf7 | :gf11 | :gf13 => {
        first = words[0].eight<1>(top)
        second = if tiling.depth >= 2 { words[1].eight<1>(top) } else { zero_block }
        third = if tiling.depth >= 3 { words[2].eight<1>(top) } else { zero_block }
        (in_base<0>(order, first, second, third), in_base<4>(order, first, second, third))
      }
    }

    picks[top..top + 8].copy_from(low)
    picks[half + top..half + top + 8].copy_from(high)
  }
}

// Makes each byte a number whose digits are a nibble of that byte in each block. Only GF(5) has a
// third.
inline fn in_base<shift>(order: u8, first: Block, second: Block, third: Block) -> Block {
  require order <= 13

  var picks = zero_block
  for lane in 0..8 {
    (low, middle) = ((first[lane] >> shift) & low_nibbles, (second[lane] >> shift) & low_nibbles)
    picks[lane] = if order == 5 {
      low + 5 * (middle & low_threes) + 25 * ((third[lane] >> shift) & low_threes)
    } else {
      low + order * middle
    }
  }

  picks
}

const low_nibbles: u64 = 0x0f0f_0f0f_0f0f_0f0f
const low_threes: u64 = 0x0707_0707_0707_0707

// One word of each cell in a strip.
type WordColumn { blocks: [Block], word: Size }

inline fn Matrix.word_column(self, index: Size) -> WordColumn {
  blocks = if index / 8 < @strips() { @band(index / 8, 0, @rows) } else { @blocks[..0] }
  WordColumn { blocks, word: index % 8 }
}

// Returns one word from each of eight blocks that are `step` apart, with zeros past the last block.
inline fn WordColumn.eight<step>(self, first: Size) -> Block {
  var words = zero_block
  if first + 7 * step < @blocks.size {
    for lane in 0..8 { words[lane] = @blocks[first + lane * step][@word] }
  } else {
    for lane in 0..8 {
      if first + lane * step < @blocks.size { words[lane] = @blocks[first + lane * step][@word] }
    }
  }

  words
}

// Cuts each word into sixteen groups of `depth` bits, and gives each group a byte.
inline fn spread(words: Block, depth: Size) -> (Block, Block) {
  require 1 <= depth <= 7

  var high = zero_block
  for lane in 0..8 { high[lane] = words[lane] >> (8 * depth) }
  (spread_eight(words, depth), spread_eight(high, depth))
}

inline fn spread_eight(words: Block, depth: Size) -> Block {
  require 1 <= depth <= 7

  fours = (u64(1) << (4 * depth)) - 1
  twos = ((u64(1) << (2 * depth)) - 1) * 0x1_0000_0001
  ones = ((u64(1) << depth) - 1) * 0x1_0001_0001_0001
  var bytes = words
  for lane in 0..8 {
    halves = (words[lane] & fours) | (((words[lane] >> (4 * depth)) & fours) <<% 32)
    quarters = (halves & twos) | (((halves >> (2 * depth)) & twos) <<% 16)
    bytes[lane] = (quarters & ones) | (((quarters >> depth) & ones) <<% 8)
  }

  bytes
}

// Each number's binary digits, read in base three.
const ternary: [u8; 32] = [
  0, 1, 3, 4, 9, 10, 12, 13, 27, 28, 30, 31, 36, 37, 39, 40,
  81, 82, 84, 85, 90, 91, 93, 94, 108, 109, 111, 112, 117, 118, 120, 121,
]

// A 2 counts as -1, so these picks are signed bytes.
inline fn in_base_three(ones: Block, twos: Block) -> Block {
  var picks = block.bytes_of(ones)
  negated = block.bytes_of(twos)
  for lane in 0..64 {
    picks[lane] = ternary[Int(picks[lane] & 31)] -% ternary[Int(negated[lane] & 31)]
  }

  block.block_of(picks)
}
