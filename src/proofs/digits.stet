// Lemmas about the digits of keys, for each kind of field.
part of matrix

spec fn gray(step: Int) -> Int {
  if 0 <= step < 16 { [0, 1, 3, 2, 6, 7, 5, 4, 12, 13, 15, 14, 10, 11, 9, 8][step] } else { 0 }
}

// This undoes `gray`.
spec fn gray_step(code: Int) -> Int {
  opaque

  if 0 <= code < 16 { [0, 1, 3, 2, 7, 6, 4, 5, 15, 14, 12, 13, 8, 9, 11, 10][code] } else { 0 }
}

proof fn gray_code(step: Int, depth: Int) {
  spec steps = if depth == 4 { 1 } else if depth == 6 { 4 } else { 16 }

  require 0 <= step < steps

  claim gray(step) == step ^ (step >> 1) and 0 <= gray(step) < steps
  claim if step > 0 {
    (1 << step.trailing_zeros()) < steps
      and 16 * gray(step) == (16 * gray(step - 1)) ^ (1 << (4 + step.trailing_zeros()))
  } by {
    prove every next in 1..16 {
      16 * gray(next) == (16 * gray(next - 1)) ^ (1 << (4 + next.trailing_zeros()))
    }
  }

  claim every code in 0..steps {
    0 <= gray_step(code) < steps and (gray_step(code) == step) == (code == gray(step))
  }
}

proof fn halves_add_up(depth: Int, low: Int, high: Int) {
  require 0 <= low < 16, 0 <= high < 16
  claim Tables { field: :gf2, depth }.adds_up(16 * high + low, low, 1, 16 * high)
}

// Adding one of a table's rows to a line flips that bit of its key.
proof fn bit_is_flipped(tile: Tile, index: Int, sum: Block, line: Block, key: Int, place: Int) {
  spec row = single(block_at(tile.rows, index * tile.tables.depth + place))

  require tile.tables.field is :gf2, 0 <= key < 256, 0 <= place < tile.tables.depth <= 8
  require tile.is_line(index, key, single(line)), is_sum(:gf2, single(sum), single(line), 1, row)

  claim tile.is_line(index, key ^ (1 << place), single(sum))

  prove are_reduced(:gf2, tile.rows)
  row_is_line(tile, index, 1 << place, place)
  lines_add(
    tile,
    index,
    line_for(key ^ (1 << place), single(sum)),
    line_for(key, single(line)),
    1,
    line_for(1 << place, row),
  )
}

// Says that a block marks the 1s of a key's line.
spec fn Tile.is_plane(self, index: Int, key: Int, ones: Block) -> Bool {
  opaque

  every at in 0..512 {
    bit_of(ones, at) == (wrapped(:gf3, @combined(index, key, @tables.depth, at)) == 1)
  }
}

// Says that a table has the planes of the keys that are closer to zero than `end`.
spec fn Tile.has_planes(self, lines: [Block], index: Int, end: Int) -> Bool {
  if are_reduced(:gf3, @rows) {
    every at in 0..lines.size {
      if -end < at - lines.size / 2 < end { @is_plane(index, at - lines.size / 2, lines[at]) }
    }
  }
}

proof fn line_is_two_planes(tile: Tile, index: Int, key: Int, ones: Block, twos: Block) {
  spec depth = tile.tables.depth

  require tile.tables.field is :gf3, -121 <= key <= 121

  claim tile.is_line(index, key, pair(ones, twos))
    == (tile.is_plane(index, key, ones) and tile.is_plane(index, -key, twos))

  zero_line(tile, index)
  negative_adds_up(depth, key)
  prove every at in 0..512 {
    (wrapped(:gf3, tile.combined(index, -key, depth, at)) == 1)
      == (wrapped(:gf3, tile.combined(index, key, depth, at)) == 2)
  } by {
    combinations_add(tile, index, -key, 0, -1, key, depth, at)
  }

  prove every at in 0..512 {
    entry_of(:gf3, pair(ones, twos), at) == cell.trit_of(ones, twos, at)
  }
}

proof fn negative_adds_up(depth: Int, key: Int) {
  require -121 <= key <= 121
  claim Tables { field: :gf3, depth }.adds_up(-key, 0, -1, key)

  prove every place in 0..5 {
    digit(:gf3, -key, place) == -digit(:gf3, key, place) and digit(:gf3, 0, place) == 0
  }
}

// Adding one of a table's rows to a line gives its key a new leading digit.
proof fn trit_is_added(tile: Tile, index: Int, sum: Cell, line: Line, place: Int) {
  spec row = cell_at(:gf3, tile.rows, index * tile.tables.depth + place)
  spec unit = [1, 3, 9, 27, 81][place]

  require tile.tables.field is :gf3,
    0 <= place < tile.tables.depth <= 5,
    -unit < 2 * line.key < unit
  require is_sum(:gf3, sum, line.cell, 1, row)

  claim if are_reduced(:gf3, tile.rows) and tile.is_line(index, line.key, line.cell) {
    tile.is_line(index, line.key + unit, sum)
  }

  row_is_line(tile, index, unit, place)
  lines_add(tile, index, line_for(line.key + unit, sum), line, 1, line_for(unit, row))
}

proof fn line_is_negated(tile: Tile, index: Int, key: Int, ones: Block, twos: Block) {
  require tile.tables.field is :gf3, -121 <= key <= 121, tile.is_line(index, key, pair(ones, twos))
  claim tile.is_line(index, -key, pair(twos, ones))

  line_is_two_planes(tile, index, key, ones, twos)
}

proof fn nine_are_lines(tile: Tile, index: Int, place: Int, nine: [Block; 9]) {
  spec row = index * tile.tables.depth + place
  spec unit = if place == 0 { 1 } else { 9 }

  require tile.tables.field is :gf3,
    tile.tables.are_known(),
    are_reduced(:gf3, tile.rows),
    place == 0 or place == 2
  require pair(nine[5], nine[3]) == cell_at(:gf3, tile.rows, row), nine[4] == zero_block
  require pair(nine[7], nine[1]) == cell_at(:gf3, tile.rows, row + 1)
  require is_sum(:gf3, pair(nine[6], nine[2]), pair(nine[3], nine[5]), 1, pair(nine[7], nine[1]))
  require is_sum(:gf3, pair(nine[8], nine[0]), pair(nine[5], nine[3]), 1, pair(nine[7], nine[1]))

  claim every at in 0..9 {
    tile.is_line(
      index,
      if place == 0 { at - 4 } else { 9 * (at - 4) },
      pair(nine[at], nine[8 - at]),
    )
  }

  zero_line(tile, index)
  row_is_line(tile, index, unit, place)
  line_is_negated(tile, index, unit, nine[5], nine[3])
  row_is_line(tile, index, 3 * unit, place + 1)
  line_is_negated(tile, index, 3 * unit, nine[7], nine[1])
  trit_is_added(
    tile,
    index,
    pair(nine[6], nine[2]),
    line_for(-unit, pair(nine[3], nine[5])),
    place + 1,
  )
  trit_is_added(
    tile,
    index,
    pair(nine[8], nine[0]),
    line_for(unit, pair(nine[5], nine[3])),
    place + 1,
  )
}

proof fn planes_make_table(tile: Tile, lines: [Block], index: Int) {
  spec zero = lines.size / 2

  require tile.tables.field is :gf3,
    lines.size == tile.tables.lines(),
    lines.size == 81 or lines.size == 243
  require tile.has_planes(lines, index, zero + 1)

  claim tile.has_table(lines, zero, index)

  if are_reduced(:gf3, tile.rows) {
    prove every key in -zero..zero + 1 {
      tile.is_line(index, key, line_at(:gf3, lines, zero, key))
    } by {
      line_is_two_planes(tile, index, key, lines[zero + key], lines[zero - key])
    }
  }
}
