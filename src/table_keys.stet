// Turns the left matrix of a product into keys for tables (see tables.stet), eight rows at a time.
part of matrix

// For each row, a word with the keys for a tile's first eight tables, and one with the rest.
type TableKeys { low: [u64], high: [u64] } where low.size == high.size

inline fn TableKeys.at(self, row: Int, index: Int) -> u8 {
  require 0 <= row < @low.size, 0 <= index < 16
  claim result == if index < 8 { byte_of(@low[row], index) } else { byte_of(@high[row], index - 8) }

  u8.wrap((if index < 8 { @low[row] } else { @high[row] }) >> (8 * (index % 8)))
}

fn keys_of(left: Matrix, tile: Size, tiling: Tiling) -> List<u64> {
  require tiling.field == left.field
  claim tiling.form().are_keys_of(result, left, tile * tiling.height)

  var keys = List.filled(2 * left.rows.round_up(8), u64(0))
  first = tile * tiling.words
  words = [left.word_column(first), left.word_column(first + 1), left.word_column(first + 2)]
  make_keys(edit keys, words, tiling)
  prove tile * tiling.height == first * word_width(left.field)
  prove every row in 0..left.rows {
    tiling.form().spells_row(keys[row], keys[keys.size / 2 + row], left, row, tile * tiling.height)
  } by {
    words_are_row(tiling.form(), words, left, row, first)
  }

  keys
}

// Writes a tile's low words, and then its high words.
simd fn make_keys(edit keys: [u64], words: [WordColumn; 3], tiling: Tiling) {
  proved require keys.size % 16 == 0
  claim every row in 0..keys.size / 2 {
    tiling.form()
      .spells(keys[row], keys[keys.size / 2 + row], words_of_row(tiling.field, words, row))
  }

  half = keys.size / 2
  for group in 0..half / 8 {
    top = 8 * group
    (low, high) = match tiling.field {
      :gf2 => bit_keys(words, top, tiling.depth)
      :gf3 => trit_keys(words, top, tiling.depth)
      :gf5 | :gf7 | :gf11 | :gf13 => nibble_keys(tiling.field, words, top, tiling.depth)
    }

    keys[top..top + 8].copy_from(low)
    keys[half + top..half + top + 8].copy_from(high)
  }
}

inline fn bit_keys(words: [WordColumn; 3], top: Size, depth: Size) -> (Block, Block) {
  spec tables = Tables { field: :gf2, depth }

  proved require tables.are_known()
  claim every lane in 0..8 {
    tables.spells(result.0[lane], result.1[lane], words_of_row(:gf2, words, top + lane))
  } by {
    bits_are_spelled(depth, result.0[lane], result.1[lane], words_of_row(:gf2, words, top + lane))
  }

  first = words[0].eight<1>(top)
  if depth == 8 { (first, words[1].eight<1>(top)) } else { spread(first, depth) }
}

inline fn trit_keys(words: [WordColumn; 3], top: Size, depth: Size) -> (Block, Block) {
  spec tables = Tables { field: :gf3, depth }

  proved require tables.are_known()
  claim every lane in 0..8 {
    tables.spells(result.0[lane], result.1[lane], words_of_row(:gf3, words, top + lane))
  }

  ones = spread(words[0].eight<2>(2 * top), depth)
  twos = spread(words[0].eight<2>(2 * top + 1), depth)
  (low, high) = (in_base_three(ones.0, twos.0), in_base_three(ones.1, twos.1))
  prove every lane in 0..8 {
    tables.spells(low[lane], high[lane], words_of_row(:gf3, words, top + lane))
  } by {
    trits_are_spelled(
      depth,
      (low[lane], high[lane]),
      (ones.0[lane], ones.1[lane]),
      (twos.0[lane], twos.1[lane]),
      words_of_row(:gf3, words, top + lane),
    )
  }

  (low, high)
}

inline fn nibble_keys(
  field: Field,
  words: [WordColumn; 3],
  top: Size,
  depth: Size,
) -> (Block, Block) {
  spec tables = Tables { field, depth }

  proved require tables.are_known(), field.order > 3
  claim every lane in 0..8 {
    tables.spells(result.0[lane], result.1[lane], words_of_row(field, words, top + lane))
  }

  first = words[0].eight<1>(top)
  second = if depth >= 2 { words[1].eight<1>(top) } else { zero_block }
  third = if depth >= 3 { words[2].eight<1>(top) } else { zero_block }
  (low, high) =
    (in_base<0>(field.order, first, second, third), in_base<4>(field.order, first, second, third))
  prove every lane in 0..8 {
    tables.spells(low[lane], high[lane], words_of_row(field, words, top + lane))
  } by {
    nibbles_are_spelled(
      tables,
      low[lane],
      high[lane],
      [first[lane], second[lane], third[lane]],
      words_of_row(field, words, top + lane),
    )
  }

  (low, high)
}

inline fn in_base<shift>(order: u8, first: Block, second: Block, third: Block) -> Block {
  require order <= 13
  claim every lane in 0..8 {
    is_in_base(result[lane], order, [first[lane], second[lane], third[lane]], shift / 4)
  }

  var keys = zero_block
  for lane in 0..8 {
    keys[lane] = word_in_base<shift>(order, first[lane], second[lane], third[lane])
  }

  keys
}

// Makes each byte a number whose digits are a nibble of that byte in each word. Only GF(5) has a
// third.
inline fn word_in_base<shift>(order: u8, first: u64, second: u64, third: u64) -> u64 {
  require order <= 13
  claim is_in_base(result, order, [first, second, third], shift / 4)

  (low, middle) = ((first >> shift) & low_nibbles, (second >> shift) & low_nibbles)
  keys = if order == 5 {
    low + 5 * (middle & low_threes) + 25 * ((third >> shift) & low_threes)
  } else {
    low + order * middle
  }

  prove every byte in 0..8 {
    at = 2 * byte + shift / 4
    byte_of(keys, byte)
      == number_of(order, nibble_in(first, at), nibble_in(second, at), nibble_in(third, at))
  } by bits

  keys
}

const low_nibbles: u64 = 0x0f0f_0f0f_0f0f_0f0f
const low_threes: u64 = 0x0707_0707_0707_0707

// One word of each cell in a strip.
type WordColumn { blocks: [Block], word: Size } where word < 8

inline fn Matrix.word_column(self, index: Size) -> WordColumn {
  claim result.is_of(self, index)

  blocks = if index / 8 < @strips() { @band(index / 8, 0, @rows) } else { @blocks[..0] }
  WordColumn { blocks, word: index % 8 }
}

// Returns one word from each of eight blocks that are `step` apart, with zeros past the last block.
inline fn WordColumn.eight<step>(self, first: Size) -> Block {
  claim every lane in 0..8 { result[lane] == @at(first + lane * step) }

  var words = zero_block
  if first + 7 * step < @blocks.size {
    for lane in 0..8 { words[lane] = @blocks[first + lane * step][@word] }
  } else {
    for lane in 0..8 {
      if first + lane * step < @blocks.size { words[lane] = @blocks[first + lane * step][@word] }
    }
  }

  words
}

// Cuts each word into sixteen groups of `depth` bits, and gives each group a byte.
inline fn spread(words: Block, depth: Size) -> (Block, Block) {
  require 4 <= depth <= 6
  claim every lane in 0..8 {
    is_spread(result.0[lane], result.1[lane], words[lane], depth)
  } by {
    halves_are_spread(result.0[lane], result.1[lane], words[lane], depth)
  }

  var low = zero_block, high = zero_block
  for lane in 0..8 { low[lane] = spread_eight(words[lane], depth) }
  for lane in 0..8 { high[lane] = spread_eight(words[lane] >> (8 * depth), depth) }
  (low, high)
}

inline fn spread_eight(word: u64, depth: Size) -> u64 {
  require 4 <= depth <= 6
  claim has_groups(result, word, depth)

  fours = (u64(1) << (4 * depth)) - 1
  twos = ((u64(1) << (2 * depth)) - 1) * 0x1_0000_0001
  ones = ((u64(1) << depth) - 1) * 0x1_0001_0001_0001
  halves = (word & fours) | (((word >> (4 * depth)) & fours) <<% 32)
  quarters = (halves & twos) | (((halves >> (2 * depth)) & twos) <<% 16)
  bytes = (quarters & ones) | (((quarters >> depth) & ones) <<% 8)
  prove every index in 0..8, place in 0..8 {
    has_bit(bytes, 8 * index + place) == (place < depth and has_bit(word, index * depth + place))
  } by bits

  bytes
}

// Each number's binary digits, read in base three.
const ternary: [u8; 32] = [
  0, 1, 3, 4, 9, 10, 12, 13, 27, 28, 30, 31, 36, 37, 39, 40,
  81, 82, 84, 85, 90, 91, 93, 94, 108, 109, 111, 112, 117, 118, 120, 121,
]

// A 2 counts as -1, so these keys are signed bytes.
inline fn in_base_three(ones: Block, twos: Block) -> Block {
  claim every lane in 0..8 { is_in_base_three(result[lane], ones[lane], twos[lane]) }

  (added, negated) = (block.bytes_of(ones), block.bytes_of(twos))
  var bytes = [u8(0); 64]
  for lane in 0..64 {
    bytes[lane] = ternary[Int(added[lane] & 31)] -% ternary[Int(negated[lane] & 31)]
  }

  keys = block.block_of(bytes)
  proof bytes_are_in_base_three(keys, bytes, ones, added, twos, negated)
  keys
}
