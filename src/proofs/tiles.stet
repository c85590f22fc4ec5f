// What a tile's tables and keys stand for (see tables.stet), and lemmas about those.
part of matrix

// The form of a tile's tables. A key is a number of `depth` digits, in the base of the field's
// order.
spec data Tables { field: Field, depth: Int }

spec fn Tables.are_known(self) -> Bool {
  match @field {
    :gf2 => @depth == 4 or @depth == 6 or @depth == 8
    :gf3 => 4 <= @depth <= 5
    :gf5 => 1 <= @depth <= 3
    :gf7 | :gf11 | :gf13 => 1 <= @depth <= 2
  }
}

spec fn Tables.count(self) -> Int {
  if @depth == 6 { 11 } else if @depth == 5 { 13 } else { 16 }
}

// Returns how many rows a whole tile has.
spec fn Tables.height(self) -> Int {
  if @depth <= 3 { 16 * @depth } else if @depth == 8 { 128 } else { 64 }
}

spec fn Tables.lines(self) -> Int {
  order = Int(@field.order)
  match @field {
    :gf2 => if @depth == 4 { 16 } else if @depth == 6 { 64 } else { 256 }
    :gf3 => if @depth == 4 { 81 } else { 243 }
    :gf5 | :gf7 | :gf11 | :gf13 => if @depth == 1 {
      order
    } else if @depth == 2 {
      order * order
    } else {
      125
    }
  }
}

// Returns the row that one digit of a table's keys multiplies.
spec fn Tables.row_of(self, index: Int, place: Int) -> Int {
  if @field.order > 3 { 16 * place + 2 * (index % 8) + index / 8 } else { index * @depth + place }
}

// In GF(3) the digits are -1, 0 and 1, so a key may be negative.
spec fn Tables.has_key(self, key: Int) -> Bool {
  if @field is :gf3 { -@lines() < 2 * key < @lines() } else { 0 <= key < @lines() }
}

spec fn digit(field: Field, key: Int, place: Int) -> Int {
  opaque

  match field {
    :gf2 => Int(0 <= key < 256 and has_bit(u64(key), place))
    :gf3 => if 0 <= place < 5 { (key + 121) / [1, 3, 9, 27, 81][place] % 3 - 1 } else { 0 }
    :gf5 | :gf7 | :gf11 | :gf13 => {
      if place == 0 {
        key % field.order
      } else if place == 1 {
        key / field.order % field.order
      } else {
        key / field.order / field.order
      }
    }
  }
}

// Returns a table's key, from a row's two words of them.
spec fn key_of(field: Field, low: u64, high: u64, index: Int) -> Int {
  opaque

  byte = if index < 8 { byte_of(low, index) } else { byte_of(high, index - 8) }
  if field is :gf3 and byte >= 128 { byte - 256 } else { byte }
}

spec data Tile { tables: Tables, rows: [Block] }

spec fn tile_of(field: Field, depth: Int, rows: [Block]) -> Tile {
  Tile { tables: Tables { field, depth }, rows }
}

// Returns an entry of the combination of rows that a key's first `count` digits stand for.
spec fn Tile.combined(self, index: Int, key: Int, count: Int, at: Int) -> Int {
  opaque

  decreases count

  if count <= 0 { return 0 }
  entry = entry_in(@tables.field, @rows, @tables.row_of(index, count - 1), at)
  @combined(index, key, count - 1, at) + digit(@tables.field, key, count - 1) * entry
}

// The same, added up over a row's chosen lines from the first `count` tables.
spec fn Tile.chosen(self, low: u64, high: u64, count: Int, at: Int) -> Int {
  opaque

  decreases count

  if count <= 0 { return 0 }
  @chosen(low, high, count - 1, at)
    + @combined(count - 1, key_of(@tables.field, low, high, count - 1), @tables.depth, at)
}

spec fn Tile.is_line(self, index: Int, key: Int, line: Cell) -> Bool {
  opaque

  every at in 0..width_of(@tables.field) {
    entry_of(@tables.field, line, at)
      == wrapped(@tables.field, @combined(index, key, @tables.depth, at))
  }
}

// A table that has none of a short tile's rows only has its line of zeros.
spec fn Tile.offers(self, index: Int, key: Int) -> Bool {
  @tables.has_key(key) and (key == 0 or @tables.row_of(index, 0) < count_of(@tables.field, @rows))
}

spec fn Tile.offers_all(self, low: u64, high: u64) -> Bool {
  opaque

  every index in 0..@tables.count() { @offers(index, key_of(@tables.field, low, high, index)) }
}

// Returns a key's line, in a table whose line of zeros is at `zero`.
spec fn line_at(field: Field, lines: [Block], zero: Int, key: Int) -> Cell {
  if field is :gf3 {
    pair(block_at(lines, zero + key), block_at(lines, zero - key))
  } else {
    single(block_at(lines, zero + key))
  }
}

spec fn Tile.has_table(self, lines: [Block], zero: Int, index: Int) -> Bool {
  opaque

  if are_reduced(@tables.field, @rows) {
    every key in -128..256 {
      if @offers(index, key) {
        @is_line(index, key, line_at(@tables.field, lines, zero, key))
      }
    }
  }
}

// Says that `sum` is the cell plus a row's chosen lines from the first `count` tables.
spec fn Tile.has_chosen(self, sum: Cell, start: Cell, low: u64, high: u64, count: Int) -> Bool {
  opaque

  field = @tables.field
  if are_reduced(field, @rows) and is_reduced(field, start) and @offers_all(low, high) {
    every at in 0..width_of(field) {
      entry_of(field, sum, at)
        == wrapped(field, entry_of(field, start, at) + @chosen(low, high, count, at))
    }
  }
}

// The same, of all the tables and the first `count` rows.
spec fn Tile.is_added(
  self,
  sums: [Block],
  before: [Block],
  low: [u64],
  high: [u64],
  count: Int,
) -> Bool {
  count <= low.size and count <= high.size and every row in 0..count {
    @has_chosen(
      cell_at(@tables.field, sums, row),
      cell_at(@tables.field, before, row),
      low[row],
      high[row],
      @tables.count(),
    )
  }
}

// A key with a 1 in one place, or in none, stands for that row.
proof fn one_digit(tile: Tile, index: Int, key: Int, one: Int, count: Int, at: Int) {
  require every place in 0..count { digit(tile.tables.field, key, place) == Int(place == one) }
  decreases count
  claim tile.combined(index, key, count, at)
    == if 0 <= one < count {
      entry_in(tile.tables.field, tile.rows, tile.tables.row_of(index, one), at)
    } else {
      0
    }

  if count > 0 { one_digit(tile, index, key, one, count - 1, at) }
}

proof fn zero_line(tile: Tile, index: Int) {
  claim every at in 0..512 { tile.combined(index, 0, tile.tables.depth, at) == 0 }
  claim tile.is_line(index, 0, zero_cell())

  prove every place in 0..tile.tables.depth { digit(tile.tables.field, 0, place) == 0 }
}

proof fn row_is_line(tile: Tile, index: Int, key: Int, one: Int) {
  spec field = tile.tables.field
  spec row = tile.tables.row_of(index, one)

  require 0 <= one < tile.tables.depth,
    every place in 0..tile.tables.depth { digit(field, key, place) == Int(place == one) }

  claim if are_reduced(field, tile.rows) {
    tile.is_line(index, key, cell_at(field, tile.rows, row))
  }

  prove every at in 0..width_of(field) {
    tile.combined(index, key, tile.tables.depth, at)
      == entry_of(field, cell_at(field, tile.rows, row), at)
  } by {
    one_digit(tile, index, key, one, tile.tables.depth, at)
  }
}

// Says that digit by digit, `sum` is `key + factor * added`.
spec fn Tables.adds_up(self, sum: Int, key: Int, factor: Int, added: Int) -> Bool {
  opaque

  every place in 0..@depth {
    wrapped(@field, digit(@field, sum, place))
      == wrapped(@field, digit(@field, key, place) + factor * digit(@field, added, place))
  }
}

proof fn combinations_add(
  tile: Tile,
  index: Int,
  sum: Int,
  key: Int,
  factor: Int,
  added: Int,
  count: Int,
  at: Int,
) {
  spec field = tile.tables.field

  require tile.tables.adds_up(sum, key, factor, added), count <= tile.tables.depth
  decreases count

  claim wrapped(field, tile.combined(index, sum, count, at)) == wrapped(
    field,
    tile.combined(index, key, count, at) + factor * tile.combined(index, added, count, at),
  )

  if count > 0 {
    last = count - 1
    entry = entry_in(field, tile.rows, tile.tables.row_of(index, last), at)
    (own, wanted) =
      (digit(field, sum, last), digit(field, key, last) + factor * digit(field, added, last))
    combinations_add(tile, index, sum, key, factor, added, last, at)
    cell.factor_may_wrap(field, 0, own, entry)
    cell.factor_may_wrap(field, 0, wanted, entry)
    earlier = tile.combined(index, key, last, at) + factor * tile.combined(index, added, last, at)
    sums_agree(field, tile.combined(index, sum, last, at), earlier, own * entry, wanted * entry)
  }
}

// A key, and its line.
spec data Line { key: Int, cell: Cell }

spec fn line_for(key: Int, cell: Cell) -> Line { Line { key, cell } }

proof fn lines_add(tile: Tile, index: Int, sum: Line, line: Line, factor: Int, added: Line) {
  spec field = tile.tables.field
  spec depth = tile.tables.depth

  require tile.tables.adds_up(sum.key, line.key, factor, added.key),
    is_sum(field, sum.cell, line.cell, factor, added.cell)

  claim if tile.is_line(index, line.key, line.cell) and tile.is_line(index, added.key, added.cell) {
    tile.is_line(index, sum.key, sum.cell)
  }

  if tile.is_line(index, line.key, line.cell) and tile.is_line(index, added.key, added.cell) {
    prove is_reduced(field, line.cell) and is_reduced(field, added.cell)
    prove every at in 0..width_of(field) {
      entry_of(field, sum.cell, at) == wrapped(field, tile.combined(index, sum.key, depth, at))
    } by {
      other = tile.combined(index, added.key, depth, at)
      combinations_add(tile, index, sum.key, line.key, factor, added.key, depth, at)
      cell.factor_may_wrap(field, 0, other, factor)
      sums_agree(
        field,
        entry_of(field, line.cell, at),
        tile.combined(index, line.key, depth, at),
        factor * entry_of(field, added.cell, at),
        factor * other,
      )
    }
  }
}

proof fn line_is_chosen(
  tile: Tile,
  lines: [Block],
  zero: Int,
  sum: Cell,
  before: Cell,
  start: Cell,
  low: u64,
  high: u64,
  index: Int,
) {
  spec field = tile.tables.field
  spec key = key_of(field, low, high, index)
  spec line = line_at(field, lines, zero, key)

  require 0 <= index < tile.tables.count(),
    tile.has_table(lines, zero, index),
    tile.has_chosen(before, start, low, high, index)
  require is_sum(field, sum, before, 1, line)

  claim tile.has_chosen(sum, start, low, high, index + 1)

  if are_reduced(field, tile.rows) and is_reduced(field, start) and tile.offers_all(low, high) {
    chosen_line(tile, lines, zero, low, high, index)
    prove is_reduced(field, before) and is_reduced(field, line)
    prove every at in 0..width_of(field) {
      entry_of(field, sum, at)
        == wrapped(field, entry_of(field, start, at) + tile.chosen(low, high, index + 1, at))
    } by {
      sums_agree(
        field,
        entry_of(field, before, at),
        entry_of(field, start, at) + tile.chosen(low, high, index, at),
        entry_of(field, line, at),
        tile.combined(index, key, tile.tables.depth, at),
      )
    }
  }
}

proof fn chosen_line(tile: Tile, lines: [Block], zero: Int, low: u64, high: u64, index: Int) {
  spec field = tile.tables.field
  spec key = key_of(field, low, high, index)

  require 0 <= index < tile.tables.count(),
    tile.has_table(lines, zero, index),
    are_reduced(field, tile.rows),
    tile.offers_all(low, high)

  claim tile.is_line(index, key, line_at(field, lines, zero, key))
}

// Filling one table leaves the earlier ones alone. The first starts at `first`.
proof fn table_is_filled(
  tile: Tile,
  before: [Block],
  after: [Block],
  first: Int,
  size: Int,
  index: Int,
) {
  spec start = first + index * size
  spec zero = if tile.tables.field is :gf3 { size / 2 } else { 0 }

  require size == tile.tables.lines(), 0 <= index, 0 <= first <= start <= start + size <= after.size
  require are_same_outside(before, after, start, start + size),
    tile.has_table(after[start..start + size], zero, index)
  require every done in 0..index { tile.has_table(before, first + zero + done * size, done) }

  claim every done in 0..index + 1 { tile.has_table(after, first + zero + done * size, done) }
}
