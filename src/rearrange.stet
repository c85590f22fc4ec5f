// Copies chosen rows and columns from one matrix to another.
part of matrix

// Returns a copy of the rows in `start..end`.
pub fn Matrix.row_range(self, start: Int, end: Int) -> Matrix {
  require 0 <= start <= end <= @rows

  @rows_at(Selection.range(start, end))
}

// Puts the other matrix's rows below this one's.
internal fn Matrix.append(edit self, take other: Matrix) {
  require other.field == @field, other.columns == @columns

  if @rows == 0 {
    self = other
    return
  }

  var blocks = List<Block>()
  blocks.reserve_exact(@blocks.size + other.blocks.size)
  for strip in 0..@strips() {
    blocks.extend(@band(strip, 0, @rows))
    blocks.extend(other.band(strip, 0, other.rows))
  }

  @blocks = blocks
  @rows += other.rows
}

internal fn Matrix.rows_at(self, chosen: Selection) -> Matrix {
  claim result.has_shape(@field, chosen.size, @columns)

  var blocks = List<Block>()
  blocks.reserve_exact(@strips() * chosen.size * planes(@field))
  for strip in 0..@strips() {
    for run in chosen.runs {
      blocks.extend(@band(strip, run.start, run.start + run.count))
    }
  }

  Matrix { field: @field, rows: chosen.size, columns: @columns, blocks }
}

// Replaces the chosen rows with the source's.
internal fn Matrix.put_rows(edit self, chosen: Selection, source: Matrix) {
  require source.has_shape(@field, chosen.size, @columns)

  for strip in 0..@strips() {
    for run in chosen.runs {
      cells = source.band(strip, run.place, run.place + run.count)
      @band(strip, run.start, run.start + run.count).copy_from(cells)
    }
  }
}

internal fn Matrix.columns_at(self, chosen: Selection) -> Matrix {
  claim result.has_shape(@field, @rows, chosen.size)

  @part(0, @rows, chosen)
}

// Returns the chosen columns of the rows in `start..end`.
internal fn Matrix.part(self, start: Size, end: Size, chosen: Selection) -> Matrix {
  require start <= end <= @rows
  claim result.has_shape(@field, end - start, chosen.size)

  var picked = Matrix.zero(@field, end - start, chosen.size)
  picked.copy_columns(self, start, chosen.runs)
  picked
}

// Puts the source's columns in the chosen ones, which have to increase and hold only zeros.
internal fn Matrix.put_columns(edit self, chosen: Selection, source: Matrix) {
  require source.has_shape(@field, @rows, chosen.size)

  @copy_columns(source, 0, chosen.runs.map(run => Run {
    ..run,
    start: run.place,
    place: run.start,
  }))
}

// Copies each run of the source's columns to its place, where there have to be zeros. The source's
// rows start at `first`.
fn Matrix.copy_columns(edit self, source: Matrix, first: Size, runs: [Run]) {
  if @rows == 0 or runs.is_empty() { return }

  // Scattered columns are cheaper to move as rows.
  cost_as_rows = 20 * @rows * (@strips() + source.strips()) + 8 * (@columns + source.columns) + 2000
  if 3 * @rows * runs.size > cost_as_rows {
    columns = if source.rows == @rows {
      source.transposed()
    } else {
      source.row_range(first, first + @rows).transposed()
    }

    var moved = Matrix.zero(@field, @columns, @rows)
    for strip in 0..moved.strips() {
      for run in runs {
        cells = columns.band(strip, run.start, run.start + run.count)
        moved.band(strip, run.place, run.place + run.count).copy_from(cells)
      }
    }

    @put_transpose(moved)
    return
  }

  (bits, depth) = (entry_bits(@field), planes(@field))
  @edit_bands(
    @whole(),
    Cost { of_cell: 4 + 3 * runs.size / @strips() },
    (strip, top, edit cells, edit _scratch) => {
      (left, right) = (512 * strip, 512 * strip + 512)
      for run in runs[runs.partition_point(run => (run.place + run.count) * bits <= left)..] {
        if run.place * bits >= right { break }

        // These count bits from the start of a row. A run may come from two of the source's strips.
        end = min((run.place + run.count) * bits, right)
        var to = max(run.place * bits, left)
        while to < end {
          from = to + (run.start - run.place) * bits
          count = min(end - to, 512 - from % 512)
          band = source.band(from / 512, first + top, first + top + cells.size / depth)
          copy_bits(edit cells, band, from % 512, to - left, count)
          to += count
        }
      }
    },
  )
}

// Copies `count` bits of each source block into the target block, by rotating and masking it.
simd fn copy_bits(edit target: [Block], source: [Block], from: Size, to: Size, count: Size) {
  require source.size == target.size, from + count <= 512, to + count <= 512

  var mask = bits_below[to + count]
  block.add_bits(edit mask, bits_below[to])
  distance = (from + 512 - to) % 512
  (shift, skipped) = (distance % 64, u8(distance / 64 * 8))
  var near = [u8(0); 64], far = [u8(0); 64]
  for lane in 0..64 {
    (near[lane], far[lane]) = (u8(lane) + skipped, u8(lane) + skipped + 8)
  }

  for at in 0..target.size {
    bytes = block.bytes_of(source[at])
    var low_bytes = [u8(0); 64], high_bytes = [u8(0); 64], merged = target[at]
    for lane in 0..64 { low_bytes[lane] = bytes[Int(near[lane] & 63)] }
    for lane in 0..64 { high_bytes[lane] = bytes[Int(far[lane] & 63)] }
    (low, high) = (block.block_of(low_bytes), block.block_of(high_bytes))
    for lane in 0..8 {
      merged[lane] |= ((low[lane] >> shift) | ((high[lane] <<% 1) <<% (63 - shift))) & mask[lane]
    }

    target[at] = merged
  }
}

// For each count, a block with that many low bits set.
const bits_below: List<Block> = List.filled_by(513, count => {
  var mask = zero_block
  for bit in 0..count { mask[bit / 64] |= u64(1) << (bit % 64) }
  mask
})
