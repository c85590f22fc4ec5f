// Lemmas that a row's keys have its entries as their digits, and what each stage of that leaves.
part of matrix

spec fn WordColumn.at(self, index: Int) -> u64 { block_at(@blocks, index)[@word] }

spec fn WordColumn.is_of(self, matrix: Matrix, index: Int) -> Bool {
  @word == index % 8
    and @blocks.size % planes(matrix.field) == 0
    and every row in 0..matrix.rows, at in 0..width_of(matrix.field) {
      entry_in(matrix.field, @blocks, row, at)
        == matrix.entry(row, first_column(matrix.field, index / 8) + at)
    }
}

// Returns the words that have a row's entries for one tile. In GF(3) those are its two planes.
spec fn words_of_row(field: Field, words: [WordColumn; 3], row: Int) -> [u64; 3] {
  if field is :gf3 { return [words[0].at(2 * row), words[0].at(2 * row + 1), 0] }
  [words[0].at(row), words[1].at(row), words[2].at(row)]
}

spec fn Tables.entry(self, words: [u64; 3], at: Int) -> Int {
  opaque

  if not @are_known() or at < 0 or at >= @height() { return 0 }
  match @field {
    :gf2 => Int(has_bit(words[at / 64], at % 64))
    :gf3 => Int(has_bit(words[0], at)) + 2 * Int(has_bit(words[1], at))
    :gf5 | :gf7 | :gf11 | :gf13 => nibble_in(words[at / 16], at % 16)
  }
}

spec fn Tables.is_spelled(self, index: Int, key: Int, words: [u64; 3]) -> Bool {
  @has_key(key) and every place in 0..@depth {
    wrapped(@field, digit(@field, key, place)) == @entry(words, @row_of(index, place))
  }
}

spec fn Tables.can_spell(self, words: [u64; 3]) -> Bool {
  every at in 0..256 { @entry(words, at) < @field.order }
}

spec fn Tables.spells(self, low: u64, high: u64, words: [u64; 3]) -> Bool {
  opaque

  if @can_spell(words) {
    every index in 0..16 { @is_spelled(index, key_of(@field, low, high, index), words) }
  }
}

// Returns one of the entries that a row has for the tile that starts at the column `first`.
spec fn Tables.factor(self, left: Matrix, row: Int, first: Int, at: Int) -> Int {
  if 0 <= at < @height() { left.entry(row, first + at) } else { 0 }
}

spec fn Tables.spells_row(self, low: u64, high: u64, left: Matrix, row: Int, first: Int) -> Bool {
  opaque

  every index in 0..16 {
    key = key_of(@field, low, high, index)
    @has_key(key) and every place in 0..@depth {
      wrapped(@field, digit(@field, key, place)) == @factor(left, row, first, @row_of(index, place))
    }
  }
}

spec fn Tables.are_keys_of(self, keys: [u64], left: Matrix, first: Int) -> Bool {
  opaque

  left.rows <= keys.size / 2 and every row in 0..left.rows {
    @spells_row(keys[row], keys[keys.size / 2 + row], left, row, first)
  }
}

proof fn words_are_row(
  tables: Tables,
  words: [WordColumn; 3],
  left: Matrix,
  row: Int,
  first: Size,
) {
  spec column = if left.field is :gf2 | :gf3 { 64 * first } else { 16 * first }

  require tables.are_known(), tables.field == left.field, 0 <= row < left.rows
  require every at in 0..3 { words[at].is_of(left, first + at) }

  claim every at in 0..256 {
    tables.entry(words_of_row(left.field, words, row), at) == tables.factor(left, row, column, at)
  } by {
    if at < tables.height() {
      if left.field is :gf2 | :gf3 {
        word_has_entry(words[at / 64], left, first + at / 64, row, at % 64)
      } else {
        word_has_entry(words[at / 16], left, first + at / 16, row, at % 16)
      }
    }
  }
}

proof fn word_has_entry(words: WordColumn, left: Matrix, index: Int, row: Int, at: Int) {
  require words.is_of(left, index),
    index >= 0,
    0 <= row < left.rows,
    0 <= at < word_width(left.field)
  claim match left.field {
    :gf2 => left.entry(row, 64 * index + at) == Int(has_bit(words.at(row), at))
    :gf3 => left.entry(row, 64 * index + at)
      == Int(has_bit(words.at(2 * row), at)) + 2 * Int(has_bit(words.at(2 * row + 1), at))
    else => left.entry(row, 16 * index + at) == nibble_in(words.at(row), at)
  }

  place = if left.field is :gf2 | :gf3 { 64 * words.word + at } else { 16 * words.word + at }
  prove entry_in(left.field, words.blocks, row, place)
    == left.entry(row, first_column(left.field, index / 8) + place)
}

// Says that each byte has the word's next `depth` bits.
spec fn has_groups(bytes: u64, word: u64, depth: Int) -> Bool {
  opaque

  every index in 0..8, place in 0..8 {
    has_bit(bytes, 8 * index + place) == (place < depth and has_bit(word, index * depth + place))
  }
}

spec fn is_spread(low: u64, high: u64, word: u64, depth: Int) -> Bool {
  opaque

  every index in 0..16, place in 0..8 {
    digit(:gf2, key_of(:gf2, low, high, index), place)
      == Int(place < depth and has_bit(word, index * depth + place))
  }
}

proof fn bit_of_byte(word: u64, index: Int, place: Int) {
  require 0 <= index < 8, 0 <= place < 8
  claim digit(:gf2, byte_of(word, index), place) == Int(has_bit(word, 8 * index + place))
}

proof fn bit_of_group(bytes: u64, word: u64, depth: Int, index: Int, place: Int) {
  require has_groups(bytes, word, depth), 0 <= index < 8, 0 <= place < 8
  claim digit(:gf2, byte_of(bytes, index), place)
    == Int(place < depth and has_bit(word, index * depth + place))

  bit_of_byte(bytes, index, place)
}

proof fn halves_are_spread(low: u64, high: u64, word: u64, depth: Int) {
  require 4 <= depth <= 6,
    has_groups(low, word, depth),
    has_groups(high, word >> (8 * depth), depth)
  claim is_spread(low, high, word, depth)

  prove every index in 0..16, place in 0..8 {
    digit(:gf2, key_of(:gf2, low, high, index), place)
      == Int(place < depth and has_bit(word, index * depth + place))
  } by {
    if index < 8 {} else {
      bit_of_group(high, word >> (8 * depth), depth, index - 8, place)
    }
  }
}

proof fn byte_is_its_bits(byte: Int) {
  require 0 <= byte < 256
  claim byte
    == digit(:gf2, byte, 0)
      + 2 * digit(:gf2, byte, 1)
      + 4 * digit(:gf2, byte, 2)
      + 8 * digit(:gf2, byte, 3)
      + 16 * digit(:gf2, byte, 4)
      + 32 * digit(:gf2, byte, 5)
      + 64 * digit(:gf2, byte, 6)
      + 128 * digit(:gf2, byte, 7)
}

proof fn bits_are_spelled(depth: Int, low: u64, high: u64, words: [u64; 3]) {
  spec tables = Tables { field: :gf2, depth }

  require tables.are_known(),
    if depth == 8 {
      low == words[0] and high == words[1]
    } else {
      is_spread(low, high, words[0], depth)
    }

  claim tables.spells(low, high, words)

  prove every index in 0..16 {
    tables.is_spelled(index, key_of(:gf2, low, high, index), words)
  } by {
    byte_is_its_bits(key_of(:gf2, low, high, index))
  }
}

spec fn difference_of(ones: Int, twos: Int) -> Int {
  opaque

  claim -121 <= result <= 121

  Int(ternary[ones.floor_mod(32)]) - ternary[twos.floor_mod(32)]
}

spec fn is_in_base_three(keys: u64, ones: u64, twos: u64) -> Bool {
  opaque

  every at in 0..8 {
    byte_of(keys, at) == difference_of(byte_of(ones, at), byte_of(twos, at)).floor_mod(256)
  }
}

proof fn bytes_are_in_base_three(
  keys: Block,
  bytes: Bytes,
  ones: Block,
  added: Bytes,
  twos: Block,
  negated: Bytes,
) {
  require block.are_bytes_of(bytes, keys),
    block.are_bytes_of(added, ones),
    block.are_bytes_of(negated, twos)
  require every at in 0..64 {
    bytes[at] == ternary[added[at] % 32] -% ternary[negated[at] % 32]
  }

  claim every lane in 0..8 { is_in_base_three(keys[lane], ones[lane], twos[lane]) }

  prove every lane in 0..8, at in 0..8 {
    byte_of(keys[lane], at)
      == difference_of(byte_of(ones[lane], at), byte_of(twos[lane], at)).floor_mod(256)
  } by {
    place = 8 * lane + at
    prove byte_of(keys[lane], at) == bytes[place]
  }
}

proof fn ternary_is_its_bits(byte: Int) {
  require 0 <= byte < 32
  claim ternary[byte]
    == digit(:gf2, byte, 0)
      + 3 * digit(:gf2, byte, 1)
      + 9 * digit(:gf2, byte, 2)
      + 27 * digit(:gf2, byte, 3)
      + 81 * digit(:gf2, byte, 4)
}

proof fn trits_of_number(key: Int, trits: [Int]) {
  require trits.size == 5, every trit in trits { -1 <= trit <= 1 }
  require key == trits[0] + 3 * trits[1] + 9 * trits[2] + 27 * trits[3] + 81 * trits[4]
  claim every place in 0..5 { digit(:gf3, key, place) == trits[place] }
}

proof fn trits_of_difference(depth: Int, ones: Int, twos: Int) {
  require 4 <= depth <= 5, 0 <= ones < 256, 0 <= twos < 256
  require every place in depth..8 {
    digit(:gf2, ones, place) == 0 and digit(:gf2, twos, place) == 0
  }

  claim Tables { field: :gf3, depth }.has_key(difference_of(ones, twos))
  claim every place in 0..5 {
    digit(:gf3, difference_of(ones, twos), place)
      == digit(:gf2, ones, place) - digit(:gf2, twos, place)
  }

  prove every place in 0..8 {
    0 <= digit(:gf2, ones, place) <= 1 and 0 <= digit(:gf2, twos, place) <= 1
  }

  byte_is_its_bits(ones)
  byte_is_its_bits(twos)
  ternary_is_its_bits(twos)
  trits_of_number(
    difference_of(ones, twos),
    range_list(0, 5).map(place => digit(:gf2, ones, place) - digit(:gf2, twos, place)),
  )
}

proof fn trits_are_spelled(
  depth: Int,
  keys: (u64, u64),
  ones: (u64, u64),
  twos: (u64, u64),
  words: [u64; 3],
) {
  spec tables = Tables { field: :gf3, depth }

  require tables.are_known(),
    is_spread(ones.0, ones.1, words[0], depth),
    is_spread(twos.0, twos.1, words[1], depth)
  require is_in_base_three(keys.0, ones.0, twos.0), is_in_base_three(keys.1, ones.1, twos.1)

  claim tables.spells(keys.0, keys.1, words)

  if tables.can_spell(words) {
    prove every index in 0..16 {
      tables.is_spelled(index, key_of(:gf3, keys.0, keys.1, index), words)
    } by {
      (up, down) = (key_of(:gf2, ones.0, ones.1, index), key_of(:gf2, twos.0, twos.1, index))
      trits_of_difference(depth, up, down)
    }
  }
}

// Only three bits of the later digits are read in base five, so that no byte can overflow.
spec fn number_of(order: u8, first: Int, second: Int, third: Int) -> Int {
  if order == 5 { first + 5 * (second % 8) + 25 * (third % 8) } else { first + order * second }
}

spec fn is_in_base(keys: u64, order: u8, words: [u64; 3], half: Int) -> Bool {
  opaque

  every byte in 0..8 {
    at = 2 * byte + half
    byte_of(keys, byte)
      == number_of(order, nibble_in(words[0], at), nibble_in(words[1], at), nibble_in(words[2], at))
  }
}

proof fn digits_of_number(tables: Tables, first: Int, second: Int, third: Int) {
  spec field = tables.field
  spec key = number_of(field.order, first, second, third)

  require tables.are_known(),
    field.order > 3,
    0 <= first < field.order,
    0 <= second < field.order,
    0 <= third < field.order
  require tables.depth >= 2 or second == 0, tables.depth >= 3 or third == 0

  claim tables.has_key(key)
  claim digit(field, key, 0) == first
    and digit(field, key, 1) == second
    and digit(field, key, 2) == third
}

proof fn nibbles_are_spelled(tables: Tables, low: u64, high: u64, used: [u64; 3], words: [u64; 3]) {
  require tables.are_known(), tables.field.order > 3
  require every place in 0..3 {
    used[place] == if place < tables.depth { words[place] } else { 0 }
  }

  require is_in_base(low, tables.field.order, used, 0),
    is_in_base(high, tables.field.order, used, 1)
  claim tables.spells(low, high, words)

  if tables.can_spell(words) {
    prove every index in 0..16 {
      tables.is_spelled(index, key_of(tables.field, low, high, index), words)
    } by {
      at = tables.row_of(index, 0)
      (first, second, third) =
        (nibble_in(used[0], at), nibble_in(used[1], at), nibble_in(used[2], at))
      prove first == tables.entry(words, at)
        and second == tables.entry(words, 16 + at)
        and third == tables.entry(words, 32 + at)
      digits_of_number(tables, first, second, third)
    }
  }
}
