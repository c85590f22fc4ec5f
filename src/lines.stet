// Fills a tile's tables, and adds one line of each to every sum (see tables.stet). Tables are
// filled from registers, since reading back a line that was just written is slow.
//
// Where a tile is short, its last tables keep their old lines. Only the line of zeros is picked
// from those, since the left matrix is padded with zeros.
part of matrix

inline fn block_or_zero(blocks: [Block], at: Int) -> Block {
  claim result == block_at(blocks, at)

  if at < blocks.size { blocks[at] } else { zero_block }
}

simd fn add_nibble_tile<order, size>(
  edit sums: [Block],
  picks: Picks,
  rows: [Block],
  edit lines: [Block],
  field: Field,
) {
  require picks.low.size == sums.size, lines.size >= 15 * size + 256

  fill_nibble_tables<order, size>(edit lines, rows, field)

  // This many entries can be added without leaving their nibble.
  group = 15 / (order - 1)
  remainders = Remainders(field)
  for row in 0..sums.size {
    var even = [u8(0); 64], odd = [u8(0); 64], sum = copy sums[row]
    for index in 0..16 {
      if (index + 1) % group == 0 {
        add_both_ways(edit even, edit odd, sum)
        sum = zero_block
      }

      line = lines[index * size + picks.at(row, index)]
      for lane in 0..8 { sum[lane] = sum[lane] +% line[lane] }
    }

    add_both_ways(edit even, edit odd, sum)

    // Each byte is now one entry's sum, at most 17 * 12, plus 16 times the next entry's,
    // modulo 256. Taking that off only needs the next sum's low nibble, which nothing has
    // disturbed.
    next = block.bytes_of(down_a_nibble(block.block_of(even)))
    for lane in 0..64 {
      even[lane] = even[lane] -% (odd[lane] <<% 4)
      odd[lane] = odd[lane] -% (next[lane] & 0xf0)
    }

    sums[row] = remainders.pack(even, odd, 17 * (order - 1))
  }
}

// The first eight tables are for a word's even nibbles, and each digit comes from another word.
inline fn fill_nibble_tables<order, size>(edit lines: [Block], rows: [Block], field: Field) {
  multiples = field.multiples()
  for row in 0..min(rows.size, 16) {
    edit filled = lines.chunk(row / 2 + 8 * (row % 2), size)
    var lows = [zero_block; order]
    lows[1] = rows[row]
    for low in 2..order { lows[low] = block.map_nibbles(lows[1], multiples[low]) }
    for low in 1..order { filled[low] = lows[low] }
    for high in 1..size / order {
      var added = block.map_nibbles(block_or_zero(rows, row + 16), multiples[high % order])
      if high >= order {
        third = block.map_nibbles(block_or_zero(rows, row + 32), multiples[high / order])
        added = block.add_nibbles(added, third, u8(order))
      }

      for low in 0..order {
        filled[high * order + low] = block.add_nibbles(lows[low], added, u8(order))
      }
    }
  }
}

// Adds whole bytes, both as they are and moved down by a nibble, which saves masking them.
inline fn add_both_ways(edit even: Bytes, edit odd: Bytes, nibbles: Block) {
  (plain, moved) = (block.bytes_of(nibbles), block.bytes_of(down_a_nibble(nibbles)))
  for lane in 0..64 {
    even[lane] = even[lane] +% plain[lane]
    odd[lane] = odd[lane] +% moved[lane]
  }
}

inline fn down_a_nibble(nibbles: Block) -> Block {
  var moved = nibbles
  for lane in 0..8 { moved[lane] >>= 4 }
  moved
}
