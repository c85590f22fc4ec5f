// Lemmas about the digits of picks, for each kind of field.
part of matrix

spec fn gray(step: Int) -> Int {
  if 0 <= step < 16 { [0, 1, 3, 2, 6, 7, 5, 4, 12, 13, 15, 14, 10, 11, 9, 8][step] } else { 0 }
}

// This undoes `gray`.
spec fn gray_step(code: Int) -> Int {
  opaque

  if 0 <= code < 16 { [0, 1, 3, 2, 7, 6, 4, 5, 15, 14, 12, 13, 8, 9, 11, 10][code] } else { 0 }
}

proof fn gray_code(step: Int, depth: Int) {
  spec steps = if depth == 4 { 1 } else if depth == 6 { 4 } else { 16 }

  require 0 <= step < steps

  claim gray(step) == step ^ (step >> 1) and 0 <= gray(step) < steps by { cases step }
  claim if step > 0 {
    (1 << step.trailing_zeros()) < steps
      and 16 * gray(step) == (16 * gray(step - 1)) ^ (1 << (4 + step.trailing_zeros()))
  } by {
    prove every next in 1..16 {
      16 * gray(next) == (16 * gray(next - 1)) ^ (1 << (4 + next.trailing_zeros()))
    } by {
      cases next
    }

    cases step
  }

  claim every code in 0..steps {
    0 <= gray_step(code) < steps and (gray_step(code) == step) == (code == gray(step))
  } by {
    cases code, step
  }
}

proof fn halves_add_up(depth: Int, low: Int, high: Int) {
  require 0 <= low < 16, 0 <= high < 16
  claim Tables { field: :gf2, depth }.adds_up(16 * high + low, low, 1, 16 * high)

  prove 16 * high + low == low ^ (16 * high) by bits

  bits_add_up(depth, low, 16 * high)
}

proof fn bits_add_up(depth: Int, pick: Int, added: Int) {
  require 0 <= pick < 256, 0 <= added < 256
  claim Tables { field: :gf2, depth }.adds_up(pick ^ added, pick, 1, added)

  prove 0 <= pick ^ added < 256 by bits
  prove every place in 0..64 {
    has_bit(u64(pick ^ added), place) == (has_bit(u64(pick), place) != has_bit(u64(added), place))
  } by bits
}

// Adding one of a table's rows to a line flips that bit of its pick.
proof fn bit_is_flipped(tile: Tile, index: Int, sum: Block, line: Block, pick: Int, place: Int) {
  spec row = single(block_at(tile.rows, index * tile.tables.depth + place))

  require tile.tables.field is :gf2, 0 <= pick < 256, 0 <= place < tile.tables.depth <= 8
  require tile.is_line(index, pick, single(line)), is_sum(:gf2, single(sum), single(line), 1, row)

  claim tile.is_line(index, pick ^ (1 << place), single(sum))

  prove 0 < 1 << place < 256 by { cases place }
  prove every other in 0..8 { digit(:gf2, 1 << place, other) == Int(other == place) } by {
    cases place, other
  }

  prove are_reduced(:gf2, tile.rows)
  row_is_line(tile, index, 1 << place, place)
  bits_add_up(tile.tables.depth, pick, 1 << place)
  lines_add(
    tile,
    index,
    line_for(pick ^ (1 << place), single(sum)),
    line_for(pick, single(line)),
    1,
    line_for(1 << place, row),
  )
}
