// Fills a tile's tables over GF(2), and adds one line of each to every sum (see tables.stet).
part of matrix

simd fn add_bit_tile<depth, tables>(
  edit sums: [Block],
  keys: TableKeys,
  rows: [Block],
  edit lines: [Block],
) {
  spec tile = tile_of(:gf2, depth, rows)

  require keys.low.size == sums.size, lines.size >= ((tables - 1) << depth) + 256
  claim tile.is_added(sums, old sums, keys.low, keys.high, sums.size)

  size = 1 << depth
  for index in 0..tables {
    spec before = lines
    fill_bit_table<depth>(edit lines[index * size..(index + 1) * size], rows, index)
    proof table_is_filled(tile, before, lines, 0, size, index)
  }

  for row in 0..sums.size {
    invariant tile.is_added(sums, old sums, keys.low, keys.high, row)

    var sum = sums[row]
    for index in 0..tables {
      invariant tile.has_chosen(
        single(sum),
        single(sums[row]),
        keys.low[row],
        keys.high[row],
        index,
      )

      spec before = sum
      block.add_bits(edit sum, lines[(index << depth) + keys.at(row, index)])
      proof line_is_chosen(
        tile,
        lines,
        index * size,
        single(sum),
        single(before),
        single(sums[row]),
        keys.low[row],
        keys.high[row],
        index,
      )
    }

    sums[row] = sum
  }
}

inline fn fill_bit_table<depth>(edit lines: [Block], rows: [Block], index: Size) {
  spec tile = tile_of(:gf2, depth, rows)

  require lines.size == 1 << depth
  claim tile.has_table(lines, 0, index)

  proof zero_line(tile, index)
  if index * depth >= rows.size {
    lines[0] = zero_block
    return
  }

  lows = sixteen_combinations<depth>(rows, index)
  var high = zero_block

  // In a Gray code, each step changes one digit.
  for step in 0..1 << (depth - 4) {
    // `high` is the sum of the rows that the last step's code chose.
    invariant tile.is_line(index, 16 * gray(max(step - 1, 0)), single(high))
    invariant every key in 0..lines.size {
      if gray_step(key / 16) < step { tile.is_line(index, key, single(lines[key])) }
    }

    proof gray_code(step, depth)
    if step > 0 {
      spec before = high
      block.add_bits(edit high, block_or_zero(rows, index * depth + 4 + step.trailing_zeros()))
      proof bit_is_flipped(
        tile,
        index,
        high,
        before,
        16 * gray(step - 1),
        4 + step.trailing_zeros(),
      )
    }

    first = 16 * (step ^ (step >> 1))
    put_sixteen(edit lines[first..first + 16], lows, high)
    prove every key in first..first + 16 { tile.is_line(index, key, single(lines[key])) } by {
      halves_add_up(depth, key - first, gray(step))
      lines_add(
        tile,
        index,
        line_for(key, single(lines[key])),
        line_for(key - first, single(lows[key - first])),
        1,
        line_for(first, single(high)),
      )
    }
  }

  proof gray_code(0, depth)
}

// Returns the combinations of a table's first four rows.
inline fn sixteen_combinations<depth>(rows: [Block], index: Size) -> [Block; 16] {
  spec tile = tile_of(:gf2, depth, rows)

  claim every key in 0..16 { tile.is_line(index, key, single(result[key])) }

  var lows = [zero_block; 16]
  for low in 1..16 {
    invariant every key in 0..low { tile.is_line(index, key, single(lows[key])) }

    (rest, place) = (low & (low - 1), low.trailing_zeros())
    prove 0 <= rest < low and place < 4 and low == rest ^ (1 << place)
    var line = lows[rest]
    block.add_bits(edit line, block_or_zero(rows, index * depth + place))
    proof bit_is_flipped(tile, index, line, lows[rest], rest, place)
    lows[low] = line
  }

  lows
}

inline fn put_sixteen(edit sixteen: [Block], lows: [Block; 16], high: Block) {
  require sixteen.size == 16
  claim every low in 0..16 {
    is_sum(:gf2, single(sixteen[low]), single(lows[low]), 1, single(high))
  }

  for low in 0..16 {
    invariant every done in 0..low {
      is_sum(:gf2, single(sixteen[done]), single(lows[done]), 1, single(high))
    }

    var line = lows[low]
    block.add_bits(edit line, high)
    sixteen[low] = line
  }
}
