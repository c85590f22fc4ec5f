// Fills a tile's tables over GF(3), and adds one line of each to every sum (see tables.stet).
//
// A table only has each combination's plane of 1s, since that's its negative's plane of 2s. The
// line of zeros is in the middle, and a key counts from there.
part of matrix

simd fn add_trit_tile<size, tables>(
  edit sums: [Block],
  keys: TableKeys,
  rows: [Block],
  edit lines: [Block],
) {
  spec tile = tile_of(:gf3, trit_depth(size), rows)

  require 2 * keys.low.size == sums.size, lines.size >= (tables - 1) * size + 257
  claim tile.is_added(sums, old sums, keys.low, keys.high, keys.low.size)

  first = 128 - size / 2
  for index in 0..tables {
    invariant every done in 0..index { tile.has_table(lines, 128 + done * size, done) }

    fill_trit_table<size>(edit lines[first + index * size..first + (index + 1) * size], rows, index)
  }

  for row in 0..keys.low.size {
    invariant every later in 2 * row..sums.size { sums[later] == (old sums)[later] }
    invariant tile.is_added(sums, old sums, keys.low, keys.high, row)

    var ones = sums[2 * row], twos = sums[2 * row + 1]
    spec start = pair(ones, twos)
    for index in 0..tables {
      (middle, key) = (index * size + 128, Int(i8.wrap(keys.at(row, index))))
      spec before = pair(ones, twos)
      block.add_trits(edit ones, edit twos, lines[middle + key], lines[middle - key])
      proof line_is_chosen(
        tile,
        lines,
        middle,
        pair(ones, twos),
        before,
        start,
        keys.low[row],
        keys.high[row],
        index,
      )
    }

    (sums[2 * row], sums[2 * row + 1]) = (ones, twos)
  }
}

inline fn trit_depth(size: Int) -> Int {
  if size == 81 { 4 } else { 5 }
}

inline fn fill_trit_table<size>(edit lines: [Block], rows: [Block], index: Size) {
  spec tile = tile_of(:gf3, trit_depth(size), rows)

  require lines.size == size, rows.size % 2 == 0
  claim tile.has_table(lines, size / 2, index)

  first = 2 * trit_depth(size) * index
  if first >= rows.size {
    proof zero_line(tile, index)
    lines[size / 2] = zero_block
    return
  }

  (lows, middles) =
    (nine_combinations<size>(rows, index, 0), nine_combinations<size>(rows, index, 2))
  for ninth in 0..size / 18 + 1 {
    invariant tile.has_planes(lines, index, 9 * ninth - 4)

    middle = (ninth + 4) % 9
    var ones = copy middles[middle], twos = copy middles[8 - middle]
    if ninth > 4 {
      spec before = pair(ones, twos)
      block.add_trits(
        edit ones,
        edit twos,
        block_or_zero(rows, first + 8),
        block_or_zero(rows, first + 9),
      )
      proof trit_is_added(tile, index, pair(ones, twos), line_for(9 * (middle - 4), before), 4)
    }

    for low in 0..9 {
      invariant tile.has_planes(lines, index, 9 * ninth + low - 4)

      var line = ones, negative = twos
      block.add_trits(edit line, edit negative, lows[low], lows[8 - low])
      key = 9 * ninth + low - 4
      proof {
        lines_add(
          tile,
          index,
          line_for(key, pair(line, negative)),
          line_for(9 * ninth, pair(ones, twos)),
          1,
          line_for(low - 4, pair(lows[low], lows[8 - low])),
        )
        line_is_two_planes(tile, index, key, line, negative)
      }

      (lines[size / 2 + key], lines[size / 2 - key]) = (line, negative)
    }
  }

  proof planes_make_table(tile, lines, index)
}

// Returns the plane of 1s of `a * first + b * second` at `4 + a + 3 * b`, for a table's rows at
// this place and the next.
inline fn nine_combinations<size>(rows: [Block], index: Size, place: Size) -> [Block; 9] {
  spec tile = tile_of(:gf3, trit_depth(size), rows)

  proved require place == 0 or place == 2, rows.size % 2 == 0
  claim if are_reduced(:gf3, rows) {
    every at in 0..9 {
      tile.is_line(
        index,
        if place == 0 { at - 4 } else { 9 * (at - 4) },
        pair(result[at], result[8 - at]),
      )
    }
  } by {
    nine_are_lines(tile, index, place, result)
  }

  at = 2 * (trit_depth(size) * index + place)
  var nine = [zero_block; 9]
  (nine[5], nine[3]) = (block_or_zero(rows, at), block_or_zero(rows, at + 1))
  (nine[7], nine[1]) = (block_or_zero(rows, at + 2), block_or_zero(rows, at + 3))
  (nine[6], nine[2]) = sum_of_trits(nine[3], nine[5], nine[7], nine[1])
  (nine[8], nine[0]) = sum_of_trits(nine[5], nine[3], nine[7], nine[1])
  nine
}

inline fn sum_of_trits(
  take ones: Block,
  take twos: Block,
  added_ones: Block,
  added_twos: Block,
) -> (Block, Block) {
  claim is_sum(
    :gf3,
    pair(result.0, result.1),
    pair(old ones, old twos),
    1,
    pair(added_ones, added_twos),
  )

  block.add_trits(edit ones, edit twos, added_ones, added_twos)
  (ones, twos)
}
