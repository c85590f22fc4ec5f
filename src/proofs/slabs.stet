// Lemmas that a product's tiles add up to the schoolbook's sum.
part of matrix

proof fn nothing_is_combined(tile: Tile, index: Int, key: Int, count: Int, at: Int) {
  require key == 0 or every block in tile.rows { block == zero_block }
  decreases count
  claim tile.combined(index, key, count, at) == 0

  if count > 0 { nothing_is_combined(tile, index, key, count - 1, at) }
}

proof fn nothing_is_chosen(tile: Tile, low: u64, high: u64, count: Int, at: Int) {
  require (low == 0 and high == 0) or every block in tile.rows { block == zero_block }
  decreases count
  claim tile.chosen(low, high, count, at) == 0

  if count > 0 {
    nothing_is_chosen(tile, low, high, count - 1, at)
    nothing_is_combined(
      tile,
      count - 1,
      key_of(tile.tables.field, low, high, count - 1),
      tile.tables.depth,
      at,
    )
  }
}

proof fn other_rows_choose_nothing(
  tile: Tile,
  sums: [Block],
  before: [Block],
  low: [u64],
  high: [u64],
  start: Int,
  end: Int,
) {
  spec field = tile.tables.field
  spec count = count_of(field, sums)
  spec from = blocks_for(field, start)
  spec to = blocks_for(field, end)

  require 0 <= start <= end <= count <= min(low.size, high.size),
    are_same_outside(before, sums, from, to)
  require tile.is_added(
    sums[from..to],
    before[from..to],
    low[start..end],
    high[start..end],
    end - start,
  )
  require (every block in tile.rows { block == zero_block })
    or every row in 0..count { start <= row < end or (low[row] == 0 and high[row] == 0) }

  claim tile.is_added(sums, before, low, high, count)

  prove every row in 0..count {
    tile.has_chosen(
      cell_at(field, sums, row),
      cell_at(field, before, row),
      low[row],
      high[row],
      tile.tables.count(),
    )
  } by {
    if start <= row < end {} else {
      prove every at in 0..width_of(field) {
        tile.chosen(low[row], high[row], tile.tables.count(), at) == 0
      } by {
        nothing_is_chosen(tile, low[row], high[row], tile.tables.count(), at)
      }
    }
  }
}

// Returns the sum of the products that a table's first `count` digits stand for, in the tile that
// starts at `first`.
spec fn Tables.share(self, products: [Int], first: Int, index: Int, count: Int) -> Int {
  decreases count

  if count <= 0 { return 0 }
  row = @row_of(index, count - 1)
  @share(products, first, index, count - 1)
    + if 0 <= row < @height() { products.get(first + row) else 0 } else { 0 }
}

// The same, of the first `count` tables.
spec fn Tables.shares(self, products: [Int], first: Int, count: Int) -> Int {
  decreases count

  if count <= 0 { return 0 }
  @shares(products, first, count - 1) + @share(products, first, count - 1, @depth)
}

proof fn adjacent_share(tables: Tables, products: [Int], first: Int, index: Int, count: Int) {
  spec start = index * tables.depth

  require tables.field.order <= 3, start >= 0, count >= 0

  claim tables.share(products, first, index, count)
    == total(products, first + min(start + count, tables.height()))
      - total(products, first + min(start, tables.height()))

  if count > 0 { adjacent_share(tables, products, first, index, count - 1) }
}

proof fn adjacent_shares(tables: Tables, products: [Int], first: Int, count: Int) {
  require tables.field.order <= 3, tables.are_known(), count >= 0
  claim tables.shares(products, first, count)
    == total(products, first + min(count * tables.depth, tables.height())) - total(products, first)

  if count > 0 {
    adjacent_shares(tables, products, first, count - 1)
    adjacent_share(tables, products, first, count - 1, tables.depth)
  }
}

// Returns the sum of the first `count` products that go with one of a tile's words of nibbles.
spec fn Tables.of_word(self, products: [Int], first: Int, word: Int, count: Int) -> Int {
  if word < @depth {
    total(products, first + 16 * word + count) - total(products, first + 16 * word)
  } else {
    0
  }
}

spec fn Tables.of_words(self, products: [Int], first: Int, count: Int) -> Int {
  opaque

  @of_word(products, first, 0, count)
    + @of_word(products, first, 1, count)
    + @of_word(products, first, 2, count)
}

proof fn nibble_share(tables: Tables, products: [Int], first: Int, index: Int) {
  spec at = tables.row_of(index, 0)

  require tables.field.order > 3, tables.are_known(), 0 <= index < 16

  claim tables.share(products, first, index, tables.depth)
      == tables.of_words(products, first, at + 1) - tables.of_words(products, first, at) by {
    unfold tables.share(products, first, index, tables.depth) 4
  }
}

proof fn nibble_shares(tables: Tables, products: [Int], first: Int, pairs: Int) {
  require tables.field.order > 3, tables.are_known(), 0 <= pairs <= 8
  claim tables.shares(products, first, pairs)
      + tables.shares(products, first, 8 + pairs)
      - tables.shares(products, first, 8)
    == tables.of_words(products, first, 2 * pairs)

  if pairs > 0 {
    nibble_shares(tables, products, first, pairs - 1)
    nibble_share(tables, products, first, pairs - 1)
    nibble_share(tables, products, first, pairs + 7)
  }
}

// Says that the tile has the right matrix's rows from `first` on, in one strip.
spec fn Tile.is_of(self, left: Matrix, right: Matrix, strip: Int, first: Int) -> Bool {
  @tables.are_known()
    and @tables.field == left.field
    and left.field == right.field
    and left.columns == right.rows
    and right.is_band(@rows, strip, first)
    and count_of(right.field, @rows) == min(@tables.height(), right.rows - first)
}

proof fn key_is_share(
  tile: Tile,
  left: Matrix,
  right: Matrix,
  strip: Int,
  first: Int,
  row: Int,
  at: Int,
  index: Int,
  key: Int,
  count: Int,
) {
  spec tables = tile.tables
  spec field = tables.field
  spec column = first_column(field, strip) + at
  spec products = left.products(right, row, column)

  require tile.is_of(left, right, strip, first), 0 <= at < width_of(field)
  require every place in 0..count {
    wrapped(field, digit(field, key, place))
      == tables.factor(left, row, first, tables.row_of(index, place))
  }

  decreases count

  claim wrapped(field, tile.combined(index, key, count, at))
    == wrapped(field, tables.share(products, first, index, count))

  if count > 0 {
    (last, inner) = (count - 1, tables.row_of(index, count - 1))
    (factor, entry) =
      (tables.factor(left, row, first, inner), entry_in(field, tile.rows, inner, at))
    key_is_share(tile, left, right, strip, first, row, at, index, key, last)
    one_of_products(left, right, row, column, first + inner)
    prove tables.share(products, first, index, count)
      == tables.share(products, first, index, last) + factor * entry
    cell.factor_may_wrap(field, 0, digit(field, key, last), entry)
    sums_agree(
      field,
      tile.combined(index, key, last, at),
      tables.share(products, first, index, last),
      digit(field, key, last) * entry,
      factor * entry,
    )
  }
}

proof fn keys_are_shares(
  tile: Tile,
  left: Matrix,
  right: Matrix,
  strip: Int,
  first: Int,
  row: Int,
  at: Int,
  low: u64,
  high: u64,
  count: Int,
) {
  spec tables = tile.tables
  spec field = tables.field
  spec products = left.products(right, row, first_column(field, strip) + at)

  require tile.is_of(left, right, strip, first),
    0 <= at < width_of(field),
    tables.spells_row(low, high, left, row, first),
    count <= 16
  decreases count

  claim wrapped(field, tile.chosen(low, high, count, at))
    == wrapped(field, tables.shares(products, first, count))

  if count > 0 {
    (last, key) = (count - 1, key_of(field, low, high, count - 1))
    keys_are_shares(tile, left, right, strip, first, row, at, low, high, last)
    key_is_share(tile, left, right, strip, first, row, at, last, key, tables.depth)
    sums_agree(
      field,
      tile.chosen(low, high, last, at),
      tables.shares(products, first, last),
      tile.combined(last, key, tables.depth, at),
      tables.share(products, first, last, tables.depth),
    )
  }
}

proof fn only_zero_has_no_digits(tables: Tables, key: Int) {
  spec field = tables.field

  require tables.are_known(),
    tables.has_key(key),
    every place in 0..tables.depth { wrapped(field, digit(field, key, place)) == 0 }

  claim key == 0

  if field is :gf2 { byte_is_its_bits(key) }

  prove digit(field, key, 0) == 0
    and (tables.depth < 2 or digit(field, key, 1) == 0)
    and (tables.depth < 3 or digit(field, key, 2) == 0)
  prove (tables.depth < 4 or digit(field, key, 3) == 0)
    and (tables.depth < 5 or digit(field, key, 4) == 0)
}

// The left matrix is padded with zeros, so a row chooses nothing from past the end of a short tile.
proof fn keys_are_offered(
  tile: Tile,
  left: Matrix,
  right: Matrix,
  strip: Int,
  first: Int,
  row: Int,
  low: u64,
  high: u64,
) {
  spec tables = tile.tables

  require tile.is_of(left, right, strip, first), tables.spells_row(low, high, left, row, first)

  claim tile.offers_all(low, high)

  prove every index in 0..16 { tile.offers(index, key_of(tables.field, low, high, index)) } by {
    if tables.row_of(index, 0) >= count_of(tables.field, tile.rows) {
      only_zero_has_no_digits(tables, key_of(tables.field, low, high, index))
    }
  }
}

// Says that a band's sums have gained what the first `count` tiles add.
spec fn AddTiles.has_added(
  self,
  sums: [Block],
  start: [Block],
  strip: Int,
  top: Int,
  count: Int,
) -> Bool {
  opaque

  field = @right.field
  if are_reduced(field, start) {
    every row in 0..count_of(field, sums), at in 0..width_of(field) {
      entry_in(field, sums, row, at) == wrapped(
        field,
        entry_in(field, start, row, at) + @added(count, top + row, first_column(field, strip) + at),
      )
    }
  }
}

proof fn row_has_gained(
  work: AddTiles,
  sum: Cell,
  before: Cell,
  rows: [Block],
  strip: Int,
  row: Int,
  done: Int,
  low: u64,
  high: u64,
  at: Int,
) {
  spec field = work.right.field
  spec tile = Tile { tables: work.tiling.form(), rows }
  spec first = (work.first + done) * work.tiling.height
  spec column = first_column(field, strip) + at

  require tile.is_of(work.left, work.right, strip, first),
    tile.tables.spells_row(low, high, work.left, row, first)
  require is_reduced(field, before),
    tile.has_chosen(sum, before, low, high, tile.tables.count()),
    0 <= at < width_of(field)

  claim entry_of(field, sum, at) == wrapped(
    field,
    entry_of(field, before, at) + work.added(done + 1, row, column) - work.added(done, row, column),
  )

  (tables, products) = (tile.tables, work.left.products(work.right, row, column))
  keys_are_offered(tile, work.left, work.right, strip, first, row, low, high)
  keys_are_shares(tile, work.left, work.right, strip, first, row, at, low, high, tables.count())
  if field.order > 3 {
    nibble_shares(tables, products, first, 8)
  } else {
    adjacent_shares(tables, products, first, tables.count())
  }

  shares = tables.shares(products, first, tables.count())

  prove shares == work.added(done + 1, row, column) - work.added(done, row, column)
  prove are_reduced(field, rows)
  sums_agree(
    field,
    entry_of(field, before, at),
    entry_of(field, before, at),
    tile.chosen(low, high, tables.count(), at),
    shares,
  )
}

proof fn tile_is_added(
  work: AddTiles,
  sums: [Block],
  before: [Block],
  start: [Block],
  rows: [Block],
  strip: Int,
  top: Size,
  done: Int,
) {
  spec field = work.right.field
  spec tile = Tile { tables: work.tiling.form(), rows }
  spec first = (work.first + done) * work.tiling.height
  spec words = work.keys[done]
  spec half = words.size / 2

  require 0 <= done < work.keys.size, tile.is_of(work.left, work.right, strip, first)
  require before.size == sums.size,
    top + count_of(field, sums) <= work.left.rows,
    half + top <= words.size
  require work.has_added(before, start, strip, top, done)
  require tile.is_added(sums, before, words[top..], words[half + top..], count_of(field, sums))

  claim work.has_added(sums, start, strip, top, done + 1)

  if are_reduced(field, start) {
    prove are_reduced(field, before)
    prove every row in 0..count_of(field, sums), at in 0..width_of(field) {
      entry_in(field, sums, row, at) == wrapped(
        field,
        entry_in(field, start, row, at)
          + work.added(done + 1, top + row, first_column(field, strip) + at),
      )
    } by {
      (low, high) = (words[top..][row], words[half + top..][row])
      (sum, was) = (cell_at(field, sums, row), cell_at(field, before, row))
      row_has_gained(work, sum, was, rows, strip, top + row, done, low, high, at)
      earlier = work.added(done, top + row, first_column(field, strip) + at)
      added = work.added(done + 1, top + row, first_column(field, strip) + at) - earlier
      sums_agree(
        field,
        entry_in(field, before, row, at),
        entry_in(field, start, row, at) + earlier,
        added,
        added,
      )
    }
  }
}

proof fn slab_is_added(
  after: Matrix,
  before: Matrix,
  start: Matrix,
  window: Window,
  work: AddTiles,
) {
  spec field = after.field
  spec first = first_column(field, window.strip)

  require before.shape() == after.shape(), work.right.field == field
  require before.has_added(start, window, work.left, work.right, work.first * work.tiling.height)
  require every row in 0..after.rows, column in 0..after.columns {
    after.entry(row, column)
      == if window.top <= row < window.bottom and column >= first {
        work.entry(row - window.top, column - first, before.entry(row, column))
      } else {
        before.entry(row, column)
      }
  }

  claim after.has_added(
    start,
    window,
    work.left,
    work.right,
    (work.first + work.keys.size) * work.tiling.height,
  )

  prove every row in window.top..min(window.bottom, after.rows), column in first..after.columns {
    products = work.left.products(work.right, row - window.top, column - first)
    after.entry(row, column) == wrapped(
      field,
      start.entry(row, column)
        + total(products, (work.first + work.keys.size) * work.tiling.height),
    )
  } by {
    earlier = total(
      work.left.products(work.right, row - window.top, column - first),
      work.first * work.tiling.height,
    )
    added = work.added(work.keys.size, row - window.top, column - first)
    sums_agree(field, before.entry(row, column), start.entry(row, column) + earlier, added, added)
  }
}

proof fn padding_has_no_products(left: Matrix, right: Matrix, row: Int, column: Int, end: Int) {
  decreases end
  claim if column >= right.columns { total(left.products(right, row, column), end) == 0 }

  if end > 0 {
    padding_has_no_products(left, right, row, column, end - 1)
    total_grows(left.products(right, row, column), end - 1)
  }
}

proof fn identity_changes_nothing(left: Matrix, one: Matrix) {
  require every row in 0..left.columns, column in 0..left.columns {
    one.entry(row, column) == Int(row == column)
  }

  claim every row in 0..left.rows, column in 0..left.columns {
    left.products(one, row, column).sum() == left.entry(row, column)
  } by {
    one_product(left, one, row, column, left.columns)
  }
}

proof fn one_product(left: Matrix, one: Matrix, row: Int, column: Size, end: Int) {
  require every inner in 0..end { one.entry(inner, column) == Int(inner == column) }
  decreases end
  claim total(left.products(one, row, column), end)
    == if column < end { left.entry(row, column) } else { 0 }

  if end > 0 {
    one_product(left, one, row, column, end - 1)
    total_grows(left.products(one, row, column), end - 1)
  }
}
