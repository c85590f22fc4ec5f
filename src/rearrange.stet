// Copies chosen rows and columns from one matrix to another.
part of matrix

// Returns a copy of the rows in `start..end`.
pub fn Matrix.row_range(self, start: Int, end: Int) -> Matrix {
  require 0 <= start <= end <= @rows
  claim result.has_shape(@field, end - start, @columns)
  claim every row in 0..end - start, column in 0..@columns {
    result.entry(row, column) == @entry(start + row, column)
  }

  @rows_at(Selection.range(start, end))
}

// Puts the other matrix's rows below this one's.
internal fn Matrix.append(edit self, take other: Matrix) {
  require other.field == @field, other.columns == @columns
  claim @is_stack(old self, other)

  self = if @rows == 0 { other } else { @above(other) }
}

internal spec fn Matrix.is_stack(self, upper: Matrix, lower: Matrix) -> Bool {
  @has_shape(upper.field, upper.rows + lower.rows, upper.columns)
    and every row in 0..@rows, column in 0..@columns {
      @entry(row, column) == stacked(upper, lower, row, column)
    }
}

spec fn stacked(upper: Matrix, lower: Matrix, row: Int, column: Int) -> Int {
  if row < upper.rows { upper.entry(row, column) } else { lower.entry(row - upper.rows, column) }
}

fn Matrix.above(self, other: Matrix) -> Matrix {
  require other.field == @field, other.columns == @columns
  claim result.is_stack(self, other)

  spec shape = Shape { ..@shape(), rows: @rows + other.rows }
  var blocks = List<Block>()
  blocks.reserve_exact(@blocks.size + other.blocks.size)
  for strip in 0..@strips() {
    invariant blocks.size == shape.offset(strip, 0)
    invariant shape.follows(blocks, strip, 0, (y, x) => stacked(self, other, y, x))

    (upper, lower) = (@band(strip, 0, @rows), other.band(strip, 0, other.rows))
    proof band_is_added(shape, blocks, upper, strip, 0, @rows, (y, x) => stacked(self, other, y, x))
    blocks.extend(upper)
    proof band_is_added(
      shape,
      blocks,
      lower,
      strip,
      @rows,
      shape.rows,
      (y, x) => stacked(self, other, y, x),
    )
    blocks.extend(lower)
  }

  proof cells_make_matrix(shape, blocks, (y, x) => stacked(self, other, y, x))
  Matrix { field: @field, rows: @rows + other.rows, columns: @columns, blocks }
}

internal fn Matrix.rows_at(self, chosen: Selection) -> Matrix {
  claim result.has_shape(@field, chosen.size, @columns)
  claim every row in 0..chosen.size, column in 0..@columns {
    result.entry(row, column) == @entry(index_at(chosen.runs, row), column)
  }

  runs = chosen.runs
  spec shape = Shape { ..@shape(), rows: chosen.size }
  var blocks = List<Block>()
  blocks.reserve_exact(@strips() * chosen.size * planes(@field))
  for strip in 0..@strips() {
    invariant blocks.size == shape.offset(strip, 0)
    invariant shape.follows(blocks, strip, 0, (y, x) => @entry(index_at(runs, y), x))

    for index, run in runs {
      invariant blocks.size == shape.offset(strip, end_of(runs, index))
      invariant shape.follows(
        blocks,
        strip,
        end_of(runs, index),
        (y, x) => @entry(index_at(runs, y), x),
      )

      cells = @band(strip, run.start, run.start + run.count)
      proof selection.indexes_of_run(runs, index, runs.size)
      proof band_is_added(
        shape,
        blocks,
        cells,
        strip,
        run.place,
        run.place + run.count,
        (y, x) => @entry(index_at(runs, y), x),
      )
      blocks.extend(cells)
    }
  }

  proof cells_make_matrix(shape, blocks, (y, x) => @entry(index_at(runs, y), x))
  Matrix { field: @field, rows: chosen.size, columns: @columns, blocks }
}

// Replaces the chosen rows with the source's.
internal fn Matrix.put_rows(edit self, chosen: Selection, source: Matrix) {
  require source.has_shape(@field, chosen.size, @columns)

  for strip in 0..@strips() {
    for run in chosen.runs {
      cells = source.band(strip, run.place, run.place + run.count)
      @put_band(strip, run.start, run.start + run.count, cells)
    }
  }
}

internal fn Matrix.columns_at(self, chosen: Selection) -> Matrix {
  claim result.has_shape(@field, @rows, chosen.size)

  @part(0, @rows, chosen)
}

// Returns the chosen columns of the rows in `start..end`.
internal fn Matrix.part(self, start: Size, end: Size, chosen: Selection) -> Matrix {
  require start <= end <= @rows
  claim result.has_shape(@field, end - start, chosen.size)

  var picked = Matrix.zero(@field, end - start, chosen.size)
  picked.copy_columns(self, start, chosen.runs)
  picked
}

// Puts the source's columns in the chosen ones, which have to increase and hold only zeros.
internal fn Matrix.put_columns(edit self, chosen: Selection, source: Matrix) {
  require source.has_shape(@field, @rows, chosen.size)

  @copy_columns(source, 0, chosen.runs.map(run => Run {
    ..run,
    start: run.place,
    place: run.start,
  }))
}

// Copies each run of the source's columns to its place, where there have to be zeros. The source's
// rows start at `first`.
fn Matrix.copy_columns(edit self, source: Matrix, first: Size, runs: [Run]) {
  if @rows == 0 or runs.is_empty() { return }

  // Scattered columns are cheaper to move as rows.
  cost_as_rows = 20 * @rows * (@strips() + source.strips()) + 8 * (@columns + source.columns) + 2000
  if 3 * @rows * runs.size > cost_as_rows {
    columns = if source.rows == @rows {
      source.transposed()
    } else {
      source.row_range(first, first + @rows).transposed()
    }

    var moved = Matrix.zero(@field, @columns, @rows)
    for strip in 0..moved.strips() {
      for run in runs {
        cells = columns.band(strip, run.start, run.start + run.count)
        moved.put_band(strip, run.place, run.place + run.count, cells)
      }
    }

    @put_transpose(moved)
    return
  }

  (bits, depth) = (entry_bits(@field), planes(@field))
  @edit_bands(
    @whole(),
    Cost { of_cell: 4 + 3 * runs.size / @strips() },
    (strip, top, edit cells, edit _scratch) => {
      (left, right) = (512 * strip, 512 * strip + 512)
      for run in runs[runs.partition_point(run => (run.place + run.count) * bits <= left)..] {
        if run.place * bits >= right { break }

        // These count bits from the start of a row. A run may come from two of the source's strips.
        end = min((run.place + run.count) * bits, right)
        var to = max(run.place * bits, left)
        while to < end {
          from = to + (run.start - run.place) * bits
          count = min(end - to, 512 - from % 512)
          band = source.band(from / 512, first + top, first + top + cells.size / depth)
          copy_bits(edit cells, band, from % 512, to - left, count)
          to += count
        }
      }
    },
  )
}

// Copies `count` bits of each source block into the target block, by rotating and masking it.
simd fn copy_bits(edit target: [Block], source: [Block], from: Size, to: Size, count: Size) {
  require source.size == target.size, from + count <= 512, to + count <= 512

  var mask = low_bits(to + count)
  block.add_bits(edit mask, low_bits(to))
  distance = (from + 512 - to) % 512
  (shift, skipped) = (distance % 64, u8(distance / 64 * 8))
  var near = [u8(0); 64], far = [u8(0); 64]
  for lane in 0..64 {
    (near[lane], far[lane]) = (u8(lane) + skipped, u8(lane) + skipped + 8)
  }

  for at in 0..target.size {
    bytes = block.bytes_of(source[at])
    var low_bytes = [u8(0); 64], high_bytes = [u8(0); 64], merged = target[at]
    for lane in 0..64 { low_bytes[lane] = bytes[Int(near[lane] & 63)] }
    for lane in 0..64 { high_bytes[lane] = bytes[Int(far[lane] & 63)] }
    (low, high) = (block.block_of(low_bytes), block.block_of(high_bytes))
    for lane in 0..8 {
      merged[lane] |= ((low[lane] >> shift) | ((high[lane] <<% 1) <<% (63 - shift))) & mask[lane]
    }

    target[at] = merged
  }
}

// Returns a block with this many low bits set.
inline fn low_bits(count: Size) -> Block {
  claim every at in 0..512 { bit_of(result, at) == (at < count) }

  var mask = zero_block
  for lane in 0..8 { mask[lane] = low_bits_of_word(count - 64 * lane) }
  mask
}

inline fn low_bits_of_word(count: Int) -> u64 {
  claim every at in 0..64 { has_bit(result, at) == (at < count) } by bits

  if count >= 64 { u64.max_value() } else { ~(u64.max_value() <<% max(count, 0)) }
}
