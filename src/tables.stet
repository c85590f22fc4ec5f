// Products by tiles of precomputed sums (the "four Russians" method).
//
// Each strip of the right matrix is cut into tiles. A tile becomes up to sixteen tables, each with
// a line for every combination of `depth` of its rows. One vector addition then does the work of
// `depth` multiplications in each of a cell's entries. The left matrix only chooses what to add,
// with one byte, a "key", for each table. Tables are filled from registers, since reading back a
// line that was just written is slow.
part of matrix

type Tiling {
  field: Field,
  depth: Size,
  // How many lines a table has.
  lines: Size,
  // How many words of a left row go with one tile.
  words: Size,
  // How many rows and tables a tile has.
  height: Size,
  tables: Size,
}
  claim Tables { field: @field, depth: @depth }.are_known()
  claim @lines == Tables { field: @field, depth: @depth }.lines()
  claim @height == Tables { field: @field, depth: @depth }.height()
  claim @height == @words * word_width(@field)

fn Tiling.new(field: Field, depth: Size) -> Tiling {
  require depths(field).has(depth)

  prove Tables { field, depth }.are_known()
  prove Int(field.order).power(depth) == Tables { field, depth }.lines()
  words = if entry_bits(field) == 4 { depth } else if depth == 8 { 2 } else { 1 }
  height = words * word_width(field)
  Tiling {
    field,
    depth,
    lines: Int(field.order).pow(depth),
    words,
    height,
    tables: height.ceil_div(depth),
  }
}

spec fn Tiling.form(self) -> Tables { Tables { field: @field, depth: @depth } }

// A deeper table takes longer to fill, but fewer are needed. `add_tile` has a case for each of
// these.
table depths(field: Field) -> [Size; 3] {
  :gf2                   => [4, 6, 8]
  :gf3                   => [4, 5, 5]
  :gf5                   => [1, 2, 3]
  :gf7 or :gf11 or :gf13 => [1, 2, 2]
}

const tilings: List<List<Tiling>> =
  Field.all.map(field => depths(field).map(depth => Tiling(field, depth)))

// Returns the cheapest tiling for a left matrix of this size.
fn tiling_for(field: Field, rows: Size, columns: Size) -> Tiling {
  claim result.field == field

  tilings[Int(field)].min_by(tiling => tiling.cost_of_strip(rows, columns))
    else panic("every field has one")
}

// Returns the cheapest tiling whose tiles each go with one word.
fn one_word_tiling(field: Field, rows: Size) -> Tiling {
  claim result.field == field

  cheapest = tiling_for(field, rows, word_width(field))
  if cheapest.words == 1 { cheapest } else { tilings[Int(field)][0] }
}

// Returns the costs in a product whose left matrix has this many columns.
fn Tiling.cost(self, columns: Size) -> Cost {
  (to_fill, to_add) = tenths_for_a_line(@field)
  slower_cache = if @lines > 64 { 3 } else { 0 }
  Cost {
    of_cell: columns.ceil_div(@height) * @tables * (to_add + slower_cache) / 10,
    of_band: (columns.ceil_div(@depth) + @tables / 2) * @lines * to_fill / 10 + 500,
  }
}

fn Tiling.cost_of_strip(self, rows: Size, columns: Size) -> Int {
  cost = @cost(columns)
  cost.of_band + rows * cost.of_cell
}

// The costs of filling a line and of adding one, in tenths.
table tenths_for_a_line(field: Field) -> (Int, Int) {
  :gf2           => (15, 13)
  :gf3           => (25, 28)
  :gf5 or :gf7   => (35, 15)
  :gf11 or :gf13 => (35, 20)
}

fn Matrix.add_product_by_tables(
  edit self,
  window: Window,
  left: Matrix,
  right: Matrix,
  tiling: Tiling,
) {
  proved require @shape().inside(window).is_of_product(left, right), tiling.field == @field
  claim @has_added(old self, window, left, right, left.columns)

  height = tiling.height
  tiles = left.columns.ceil_div(height)
  stride = 2 * left.rows.round_up(8)

  // Keys take as much room as the matrix that they come from, so they're made a slab at a time.
  slab: Size = tiles.ceil_div((tiles * stride).ceil_div(most_key_words))
  var first: Size = 0
  while first < tiles {
    invariant @has_added(old self, window, left, right, first * height)

    count = min(slab, tiles - first)
    keys = if 2 * count * stride < least_shared_cost {
      List.filled_by(count, tile => keys_of(left, first + tile, tiling))
    } else {
      parallel.filled_by(count, tile => keys_of(left, first + tile, tiling))
    }

    work = AddTiles { left, right, tiling, first, keys }
    spec before = self
    @apply(work, window, tiling.cost(min(count * height, left.columns)))
    proof slab_is_added(self, before, old self, window, work)
    first += count
  }

  prove first * height >= left.columns
}

// Adds the part of a product that comes from some adjacent tiles, which each have a list of keys.
type AddTiles {
  left: read Matrix,
  right: read Matrix,
  tiling: Tiling,
  first: Size,
  keys: [List<u64>],
}
  claim @left.field == @right.field
    and @left.columns == @right.rows
    and @tiling.field == @left.field
  claim every tile, words in @keys {
    @tiling.form().are_keys_of(words, @left, (@first + tile) * @tiling.height)
  }

// Returns what the first `count` of its tiles add to an entry.
spec fn AddTiles.added(self, count: Int, row: Int, column: Int) -> Int {
  opaque

  claim if count == 0 or column >= @right.columns { result == 0 }

  products = @left.products(@right, row, column)
  (start, end) = (@first * @tiling.height, (@first + count) * @tiling.height)
  padding_has_no_products(@left, @right, row, column, start)
  padding_has_no_products(@left, @right, row, column, end)
  total(products, end) - total(products, start)
}

AddTiles is Work {
  spec fn shape(self) -> Shape { Shape { ..@right.shape(), rows: @left.rows } }

  spec fn entry(self, row: Int, column: Int, before: Int) -> Int {
    wrapped(@right.field, before + @added(@keys.size, row, column))
  }

  fn edit_band(self, strip: Size, top: Size, edit sums: [Block], edit lines: List<Block>) {
    for done, words in @keys {
      // The sums hold their share of the product, as far as the tiles before this one go.
      invariant @has_added(sums, old sums, strip, top, done)

      start = (@first + done) * @tiling.height
      rows = @right.band(strip, start, min(start + @tiling.height, @left.columns))
      spec before = sums
      add_tile(edit sums, words[top..], words[words.size / 2 + top..], rows, @tiling, edit lines)
      proof tile_is_added(self, sums, before, old sums, rows, strip, top, done)
    }
  }
}

const most_key_words = 1 << 18

// Adds the chosen combinations of a tile's rows to each sum. `lines` is scratch space for the
// tables.
fn add_tile(
  edit sums: [Block],
  low: [u64],
  high: [u64],
  rows: [Block],
  tiling: Tiling,
  edit lines: List<Block>,
) {
  spec tile = Tile { tables: tiling.form(), rows }

  require sums.size / planes(tiling.field) <= min(low.size, high.size)
  claim tile.is_added(sums, old sums, low, high, count_of(tiling.field, sums))

  // Echelon forms and changes of basis have large corners of zeros.
  plane_count = planes(tiling.field)
  (start, end) = if block.are_zero(rows) {
    (0, 0)
  } else {
    rows_with_keys(low, high, sums.size / plane_count)
  }

  if start < end {
    keys = TableKeys { low: low[start..end], high: high[start..end] }
    add_keys(edit sums[start * plane_count..end * plane_count], keys, rows, tiling, edit lines)
  }

  proof other_rows_choose_nothing(tile, sums, old sums, low, high, start, end)
}

// Returns a range that has every row with a key that isn't zero.
inline fn rows_with_keys(low: [u64], high: [u64], count: Size) -> (Int, Int) {
  require count <= low.size, count <= high.size
  claim 0 <= result.0 <= result.1 <= count
  claim every row in 0..count {
    result.0 <= row < result.1 or (low[row] == 0 and high[row] == 0)
  }

  var start = 0, end = count
  while start < end and low[start] == 0 and high[start] == 0 { start += 1 }
  while start < end and low[end - 1] == 0 and high[end - 1] == 0 { end -= 1 }
  (start, end)
}

inline fn add_keys(
  edit sums: [Block],
  keys: TableKeys,
  rows: [Block],
  tiling: Tiling,
  edit lines: List<Block>,
) {
  spec tile = Tile { tables: tiling.form(), rows }

  claim tile.is_added(sums, old sums, keys.low, keys.high, keys.low.size)

  // With room for any byte as a key, keys need no bounds checks.
  lines.grow_to((tiling.tables - 1) * tiling.lines + 257, zero_block)

  // Nearly all of a large product's time is spent here, so each size of table has its own code.
  match tiling.lines {
    16 => add_bit_tile<4, 16>(edit sums, keys, rows, edit lines)
    64 => add_bit_tile<6, 11>(edit sums, keys, rows, edit lines)
    256 => add_bit_tile<8, 16>(edit sums, keys, rows, edit lines)
    81 => add_trit_tile<81, 16>(edit sums, keys, rows, edit lines)
    243 => add_trit_tile<243, 13>(edit sums, keys, rows, edit lines)
    5 => add_nibble_tile<5, 5>(edit sums, keys, rows, edit lines, :gf5)
    25 => add_nibble_tile<5, 25>(edit sums, keys, rows, edit lines, :gf5)
    125 => add_nibble_tile<5, 125>(edit sums, keys, rows, edit lines, :gf5)
    7 => add_nibble_tile<7, 7>(edit sums, keys, rows, edit lines, :gf7)
    49 => add_nibble_tile<7, 49>(edit sums, keys, rows, edit lines, :gf7)
    11 => add_nibble_tile<11, 11>(edit sums, keys, rows, edit lines, :gf11)
    121 => add_nibble_tile<11, 121>(edit sums, keys, rows, edit lines, :gf11)
    13 => add_nibble_tile<13, 13>(edit sums, keys, rows, edit lines, :gf13)
    169 => add_nibble_tile<13, 169>(edit sums, keys, rows, edit lines, :gf13)
    else => panic("no tiling has tables of that size")
  }
}
