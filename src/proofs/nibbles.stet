// Lemmas about tables of nibbles, and about adding up their lines in bytes.
part of matrix

spec fn nibble_tile(field: Field, size: Int, rows: [Block]) -> Tile {
  tile_of(field, if size < 16 { 1 } else if size == 125 { 3 } else { 2 }, rows)
}

spec fn Tile.has_lines(self, lines: [Block], index: Int, count: Int) -> Bool {
  count <= lines.size
    and if are_reduced(@tables.field, @rows) {
      every key in 0..count { @is_line(index, key, single(lines[key])) }
    }
}

proof fn multiple_is_line(tile: Tile, index: Int, line: Block, factor: Int, place: Int) {
  spec field = tile.tables.field
  spec unit = if place == 0 { 1 } else if place == 1 { Int(field.order) } else { 25 }
  spec row = single(block_at(tile.rows, tile.tables.row_of(index, place)))

  require field.order > 3,
    tile.tables.are_known(),
    0 <= place < tile.tables.depth,
    0 <= factor < field.order
  require is_sum(field, single(line), zero_cell(), factor, row)

  claim if are_reduced(field, tile.rows) { tile.is_line(index, factor * unit, single(line)) }

  digits_of_multiple(field, 0, place)
  zero_line(tile, index)
  row_is_line(tile, index, unit, place)
  lines_add(
    tile,
    index,
    line_for(factor * unit, single(line)),
    line_for(0, zero_cell()),
    factor,
    line_for(unit, row),
  )
}

proof fn digits_of_multiple(field: Field, factor: Int, place: Int) {
  spec unit = if place == 0 { 1 } else if place == 1 { Int(field.order) } else { 25 }

  require field.order > 3,
    0 <= factor < field.order,
    0 <= place < 2 or (place == 2 and field is :gf5)

  claim every other in 0..3 {
    digit(field, factor * unit, other) == if other == place { factor } else { 0 }
  }
}

// Two keys that have their digits in different places add up as numbers do.
proof fn digit_is_added(
  tile: Tile,
  index: Int,
  sum: Block,
  lower: Block,
  low: Int,
  higher: Block,
  high: Int,
) {
  spec field = tile.tables.field

  require field.order > 3, tile.tables.depth <= 3, 0 <= low, 0 <= high
  require (low < field.order and high % field.order == 0)
    or (field is :gf5 and low < 25 and high % 25 == 0)
  require if cell.are_below(lower, field.order) and cell.are_below(higher, field.order) {
    every at in 0..128 {
      nibble_of(sum, at) == block.stepped(nibble_of(lower, at) + nibble_of(higher, at), field.order)
    }
  }

  claim if tile.is_line(index, low, single(lower)) and tile.is_line(index, high, single(higher)) {
    tile.is_line(index, low + high, single(sum))
  }

  if tile.is_line(index, high, single(higher)) {
    prove every at in 0..128 { nibble_of(higher, at) == entry_of(field, single(higher), at) }
    block.nibbles_are_summed(field, sum, lower, 1, higher, higher)
    prove every place in 0..3 {
      digit(field, low + high, place) == digit(field, low, place) + digit(field, high, place)
    } by {
      cases field, place
    }

    lines_add(
      tile,
      index,
      line_for(low + high, single(sum)),
      line_for(low, single(lower)),
      1,
      line_for(high, single(higher)),
    )
  }
}

spec fn chosen_lines(lines: [Block], size: Int, low: u64, high: u64) -> [Block] {
  opaque

  claim result.size == 16

  range_list(0, 16).map(index => block_at(lines, index * size + key_of(:gf5, low, high, index)))
}

spec fn are_all_below(start: Block, added: [Block], order: Int) -> Bool {
  opaque

  cell.are_below(start, order)
    and every index in 0..added.size { cell.are_below(added[index], order) }
}

proof fn one_chosen_line(lines: [Block], size: Int, low: u64, high: u64, index: Int) {
  require 0 <= index < 16
  claim chosen_lines(lines, size, low, high)[index] == block_at(
    lines,
    index * size + if index < 8 { byte_of(low, index) } else { byte_of(high, index - 8) },
  )
}

spec fn nibble_total(start: Block, added: [Block], count: Int, at: Int) -> Int {
  decreases count

  if count <= 0 {
    nibble_of(start, at)
  } else {
    nibble_total(start, added, count - 1, at) + nibble_of(block_at(added, count - 1), at)
  }
}

proof fn nibbles_are_chosen(
  tile: Tile,
  lines: [Block],
  size: Int,
  sum: Block,
  start: Block,
  even: Bytes,
  odd: Bytes,
  low: u64,
  high: u64,
) {
  spec field = tile.tables.field
  spec chosen = chosen_lines(lines, size, low, high)

  require field.order > 3,
    tile.tables.are_known(),
    every index in 0..16 { tile.has_table(lines, index * size, index) }
  require if are_all_below(start, chosen, field.order) {
    every at in 0..128 {
      sum_at(even, odd, at) == nibble_total(start, chosen, 16, at)
        and nibble_of(sum, at) == wrapped(field, sum_at(even, odd, at))
    }
  }

  claim tile.has_chosen(single(sum), single(start), low, high, 16)

  if are_reduced(field, tile.rows)
      and is_reduced(field, single(start))
      and tile.offers_all(low, high) {
    prove every index in 0..16, at in 0..128 {
      nibble_of(chosen[index], at) == wrapped(
        field,
        tile.combined(index, key_of(field, low, high, index), tile.tables.depth, at),
      )
    } by {
      chosen_line(tile, lines, index * size, low, high, index)
      prove single(chosen[index])
        == line_at(field, lines, index * size, key_of(field, low, high, index))
    }

    prove are_all_below(start, chosen, field.order)
    prove every at in 0..128 {
      entry_of(field, single(sum), at)
        == wrapped(field, nibble_of(start, at) + tile.chosen(low, high, 16, at))
    } by {
      total_is_chosen(tile, start, chosen, low, high, 16, at)
    }
  }
}

proof fn total_is_chosen(
  tile: Tile,
  start: Block,
  chosen: [Block],
  low: u64,
  high: u64,
  count: Int,
  at: Int,
) {
  spec field = tile.tables.field

  require count <= chosen.size
  require every index in 0..count {
    nibble_of(chosen[index], at) == wrapped(
      field,
      tile.combined(index, key_of(field, low, high, index), tile.tables.depth, at),
    )
  }

  decreases count

  claim wrapped(field, nibble_total(start, chosen, count, at))
    == wrapped(field, nibble_of(start, at) + tile.chosen(low, high, count, at))

  if count > 0 {
    last = count - 1
    total_is_chosen(tile, start, chosen, low, high, last, at)
    earlier = nibble_of(start, at) + tile.chosen(low, high, last, at)
    added = tile.combined(last, key_of(field, low, high, last), tile.tables.depth, at)
    sums_agree(
      field,
      nibble_total(start, chosen, last, at),
      earlier,
      nibble_of(chosen[last], at),
      added,
    )
  }
}

// Returns one entry's sum, from the bytes that `add_both_ways` keeps.
spec fn mixed_sum(even: Bytes, odd: Bytes, at: Int) -> Int {
  opaque

  claim 0 <= result < 256

  if at < 0 or at >= 128 { return 0 }
  lane = at / 2
  if at % 2 == 0 { return less_sixteen_times(even[lane], odd[lane]) }
  less_sixteen_times(odd[lane], if lane % 8 == 7 { 0 } else { even[lane + 1] })
}

spec fn less_sixteen_times(byte: u8, next: u8) -> Int { (Int(byte) + 256 - 16 * (next % 16)) % 256 }

proof fn bytes_are_unmixed(even: Bytes, odd: Bytes, lane: Int, next: u8) {
  require 0 <= lane < 64, next / 16 == if lane % 8 == 7 { 0 } else { even[lane + 1] % 16 }
  claim even[lane] -% (odd[lane] <<% 4) == mixed_sum(even, odd, 2 * lane)
  claim odd[lane] -% (next & 0xf0) == mixed_sum(even, odd, 2 * lane + 1)
}

proof fn mixed_sums_add(sum: (Bytes, Bytes), a: (Bytes, Bytes), b: (Bytes, Bytes), at: Int) {
  require 0 <= at < 128,
    every lane in 0..64 {
      sum.0[lane] == a.0[lane] +% b.0[lane] and sum.1[lane] == a.1[lane] +% b.1[lane]
    }

  claim mixed_sum(sum.0, sum.1, at) == (mixed_sum(a.0, a.1, at) + mixed_sum(b.0, b.1, at)) % 256
}

spec fn are_moved_down(bytes: Bytes, nibbles: Block) -> Bool {
  every lane in 0..64 {
    bytes[lane] % 16 == nibble_of(nibbles, 2 * lane + 1)
      and bytes[lane] / 16 == if lane % 8 == 7 { 0 } else { nibble_of(nibbles, 2 * lane + 2) }
  }
}

proof fn words_are_moved_down(bytes: Bytes, moved: Block, nibbles: Block) {
  require block.are_bytes_of(bytes, moved), every lane in 0..8 { moved[lane] == nibbles[lane] >> 4 }
  claim are_moved_down(bytes, nibbles)
}

proof fn mixed_sum_of_block(plain: Bytes, moved: Bytes, nibbles: Block, at: Int) {
  require block.are_bytes_of(plain, nibbles), are_moved_down(moved, nibbles), 0 <= at < 128
  claim mixed_sum(plain, moved, at) == nibble_of(nibbles, at)
}

proof fn nibbles_add_alone(sum: Block, a: Block, b: Block) {
  require every lane in 0..8 { sum[lane] == a[lane] +% b[lane] }
  require every at in 0..128 { nibble_of(a, at) + nibble_of(b, at) < 16 }
  claim every at in 0..128 { nibble_of(sum, at) == nibble_of(a, at) + nibble_of(b, at) } by {
    lane = at / 16
    prove every other in 0..16 { nibble_in(a[lane], other) + nibble_in(b[lane], other) < 16 } by {
      prove nibble_in(a[lane], other) == nibble_of(a, 16 * lane + other)
        and nibble_in(b[lane], other) == nibble_of(b, 16 * lane + other)
    }

    words_add_alone(a[lane], b[lane])
    prove nibble_in(sum[lane], at % 16) == nibble_in(a[lane], at % 16) + nibble_in(b[lane], at % 16)
  }
}

spec fn nibble_in(word: u64, at: Int) -> Int {
  if 0 <= at < 16 { Int((word >> (4 * at)) & 15) } else { 0 }
}

proof fn words_add_alone(a: u64, b: u64) {
  claim if every at in 0..16 { nibble_in(a, at) + nibble_in(b, at) < 16 } {
    every at in 0..16 { nibble_in(a +% b, at) == nibble_in(a, at) + nibble_in(b, at) }
  } by bits
}
