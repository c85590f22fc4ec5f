// Fills a tile's tables over the larger fields, and adds one line of each to every sum (see
// tables.stet).
part of matrix

simd fn add_nibble_tile<order, size>(
  edit sums: [Block],
  keys: TableKeys,
  rows: [Block],
  edit lines: [Block],
  field: Field,
) {
  spec tile = nibble_tile(field, size, rows)

  require keys.low.size == sums.size, lines.size >= 15 * size + 256
  proved require field.order == order
  claim tile.is_added(sums, old sums, keys.low, keys.high, sums.size)

  for index in 0..16 {
    fill_nibble_table<order, size>(edit lines[index * size..(index + 1) * size], rows, index, field)
  }

  remainders = Remainders(field)
  for row in 0..sums.size {
    invariant tile.is_added(sums, old sums, keys.low, keys.high, row)

    (even, odd) = add_up_lines<order, size>(sums[row], lines, keys, row)
    sum = remainders.pack(even, odd, 17 * (order - 1))
    proof nibbles_are_chosen(
      tile,
      lines,
      size,
      sum,
      sums[row],
      even,
      odd,
      keys.low[row],
      keys.high[row],
    )
    sums[row] = sum
  }
}

// Returns the sums of the even and of the odd nibbles of a block and the lines that a row chooses.
inline fn add_up_lines<order, size>(
  start: Block,
  lines: [Block],
  keys: TableKeys,
  row: Size,
) -> (Bytes, Bytes) {
  spec chosen = chosen_lines(lines, size, keys.low[row], keys.high[row])

  require row < keys.low.size
  claim if are_all_below(start, chosen, order) {
    every at in 0..128 {
      sum_at(result.0, result.1, at) == nibble_total(start, chosen, 16, at)
        and sum_at(result.0, result.1, at) <= 17 * (order - 1)
    }
  }

  // This many entries can be added without leaving their nibble.
  group = 15 / (order - 1)
  var even = [u8(0); 64], odd = [u8(0); 64], sum = start
  for index in 0..16 {
    invariant if are_all_below(start, chosen, order) {
      every at in 0..128 {
        nibble_of(sum, at) <= (index % group + 1) * (order - 1)
          and mixed_sum(even, odd, at) + nibble_of(sum, at)
            == nibble_total(start, chosen, index, at)
          and nibble_total(start, chosen, index, at) <= (index + 1) * (order - 1)
      }
    }

    if (index + 1) % group == 0 {
      add_both_ways(edit even, edit odd, sum)
      sum = zero_block
    }

    prove if are_all_below(start, chosen, order) {
      every at in 0..128 {
        nibble_of(sum, at) <= (index + 1) % group * (order - 1)
          and mixed_sum(even, odd, at) + nibble_of(sum, at)
            == nibble_total(start, chosen, index, at)
      }
    }

    line = lines[index * size + keys.at(row, index)]
    proof one_chosen_line(lines, size, keys.low[row], keys.high[row], index)
    add_without_carries(edit sum, line)
  }

  add_both_ways(edit even, edit odd, sum)
  unmixed(even, odd)
}

inline fn add_without_carries(edit sum: Block, added: Block) {
  claim if every at in 0..128 { nibble_of(old sum, at) + nibble_of(added, at) < 16 } {
    every at in 0..128 {
      nibble_of(sum, at) == nibble_of(old sum, at) + nibble_of(added, at)
    }
  } by {
    nibbles_add_alone(sum, old sum, added)
  }

  for lane in 0..8 { sum[lane] = sum[lane] +% added[lane] }
}

// Adds whole bytes, both as they are and moved down by a nibble, which saves masking them. So each
// byte has one entry's sum, plus 16 times the next entry's, modulo 256.
inline fn add_both_ways(edit even: Bytes, edit odd: Bytes, nibbles: Block) {
  claim every at in 0..128 {
    mixed_sum(even, odd, at) == (mixed_sum(old even, old odd, at) + nibble_of(nibbles, at)) % 256
  }

  (plain, moved) = (block.bytes_of(nibbles), down_a_nibble(nibbles))
  for lane in 0..64 {
    even[lane] = even[lane] +% plain[lane]
    odd[lane] = odd[lane] +% moved[lane]
  }

  prove every at in 0..128 {
    mixed_sum(even, odd, at) == (mixed_sum(old even, old odd, at) + nibble_of(nibbles, at)) % 256
  } by {
    mixed_sums_add((even, odd), (old even, old odd), (plain, moved), at)
    mixed_sum_of_block(plain, moved, nibbles, at)
  }
}

// Taking the next entry's sum off only needs its low nibble, which nothing has disturbed.
inline fn unmixed(even: Bytes, odd: Bytes) -> (Bytes, Bytes) {
  claim every at in 0..128 { sum_at(result.0, result.1, at) == mixed_sum(even, odd, at) }

  // Each byte's high half is now the next byte's low half, except at the end of a word.
  next = down_a_nibble(block.block_of(even))
  prove every lane in 0..64 {
    next[lane] / 16 == if lane % 8 == 7 { 0 } else { even[lane + 1] % 16 }
  }

  var first = even, second = odd
  for lane in 0..64 {
    invariant every done in 0..lane {
      first[done] == mixed_sum(even, odd, 2 * done)
        and second[done] == mixed_sum(even, odd, 2 * done + 1)
    }

    first[lane] = even[lane] -% (odd[lane] <<% 4)
    second[lane] = odd[lane] -% (next[lane] & 0xf0)
    proof bytes_are_unmixed(even, odd, lane, next[lane])
  }

  (first, second)
}

inline fn down_a_nibble(nibbles: Block) -> Bytes {
  claim are_moved_down(result, nibbles)

  var moved = nibbles
  for lane in 0..8 { moved[lane] >>= 4 }
  bytes = block.bytes_of(moved)
  proof words_are_moved_down(bytes, moved, nibbles)
  bytes
}

// The first eight tables are for a word's even nibbles, and each digit comes from another word.
inline fn fill_nibble_table<order, size>(
  edit lines: [Block],
  rows: [Block],
  index: Size,
  field: Field,
) {
  spec tile = nibble_tile(field, size, rows)

  require lines.size == size
  proved require field.order == order
  claim tile.has_table(lines, 0, index)

  proof zero_line(tile, index)
  row = 2 * (index % 8) + index / 8
  if row >= rows.size {
    lines[0] = zero_block
    return
  }

  var lows = [zero_block; order]
  for low in 1..order {
    invariant tile.has_lines(lows, index, low)

    lows[low] = block.scaled_nibbles(field, rows[row], low)
    proof multiple_is_line(tile, index, lows[low], low, 0)
  }

  for low in 0..order { lines[low] = lows[low] }
  for high in 1..size / order {
    var added = block.scaled_nibbles(field, block_or_zero(rows, row + 16), high % order)
    proof multiple_is_line(tile, index, added, high % order, 1)
    if high >= order {
      third = block.scaled_nibbles(field, block_or_zero(rows, row + 32), high / order)
      proof multiple_is_line(tile, index, third, high / order, 2)
      spec second = added
      added = block.add_nibbles(added, third, u8(order))
      proof digit_is_added(
        tile,
        index,
        added,
        second,
        high % order * order,
        third,
        high / order * order * order,
      )
    }

    for low in 0..order {
      invariant tile.has_lines(lines, index, high * order + low)

      line = block.add_nibbles(lows[low], added, u8(order))
      proof digit_is_added(tile, index, line, lows[low], low, added, high * order)
      lines[high * order + low] = line
    }
  }
}
