// Copies chosen columns from one matrix to another.
part of matrix

internal fn Matrix.columns_at(self, chosen: Selection) -> Matrix {
  claim result.has_shape(@field, @rows, chosen.size)

  @part(0, @rows, chosen)
}

// Returns the rows in `top..bottom` of the columns in `left..right`.
internal fn Matrix.rectangle(self, top: Size, bottom: Size, left: Size, right: Size) -> Matrix {
  claim result.has_shape(@field, bottom - top, right - left)
  claim every row in 0..result.rows, column in 0..result.columns {
    result.entry(row, column) == @entry(top + row, left + column)
  }

  claim every row in top..bottom, column in left..right {
    @entry(row, column) == result.entry(row - top, column - left)
  }

  @part(top, bottom, Selection.range(left, right))
}

// Returns the chosen columns of the rows in `start..end`.
internal fn Matrix.part(self, start: Size, end: Size, chosen: Selection) -> Matrix {
  require start <= end <= @rows
  claim result.has_shape(@field, end - start, chosen.size)
  claim every row in 0..end - start, column in 0..chosen.size {
    result.entry(row, column) == @entry(start + row, index_at(chosen.runs, column))
  }

  if @are_scattered(chosen.runs, end - start, chosen.size) {
    return @moved_as_rows(start, end, chosen.runs, chosen.size)
  }

  var picked = Matrix.zero(@field, end - start, chosen.size)
  picked.copy_columns(self, start, chosen.runs)
  picked
}

// Puts the source's columns in the chosen ones, which have to increase and hold only zeros.
internal fn Matrix.put_columns(edit self, chosen: Selection, source: Matrix) {
  require source.has_shape(@field, @rows, chosen.size)

  runs = chosen.runs_back(@columns)
  if source.are_scattered(runs, @rows, @columns) {
    @add_scaled(source.moved_as_rows(0, @rows, runs, @columns), 1)
  } else {
    @copy_columns(source, 0, runs)
  }
}

// Returns this matrix with the other's columns after its own.
internal fn Matrix.beside(self, other: Matrix) -> Matrix {
  claim result.has_shape(@field, @rows, @columns + other.columns)

  var both = Matrix.zero(@field, @rows, @columns + other.columns)
  both.put_columns(Selection.range(0, @columns), self)
  both.put_columns(Selection.range(@columns, both.columns), other)
  both
}

// Returns whether these columns are cheaper to move as rows, to a matrix of this size.
fn Matrix.are_scattered(self, runs: [Run], rows: Size, columns: Size) -> Bool {
  cost_as_rows =
    20 * rows * (@strips() + strips_for(@field, columns)) + 8 * (@columns + columns) + 2000
  3 * rows * runs.size > cost_as_rows
}

// Returns the rows in `start..end`, with each run of columns in its place, and zeros in the others.
fn Matrix.moved_as_rows(self, start: Size, end: Size, runs: [Run], width: Size) -> Matrix {
  require start <= end <= @rows
  claim result.has_shape(@field, end - start, width)
  claim every row in 0..end - start, column in 0..width {
    result.entry(row, column) == @entry(start + row, index_at(runs, column))
  }

  columns = if end - start == @rows { @transposed() } else { @row_range(start, end).transposed() }
  columns.with_rows_moved(runs, width).transposed()
}

fn Matrix.with_rows_moved(self, runs: [Run], height: Size) -> Matrix {
  claim result.has_shape(@field, height, @columns)
  claim every row in 0..height, column in 0..@columns {
    result.entry(row, column) == @entry(index_at(runs, row), column)
  }

  var moved = Matrix.zero(@field, height, @columns)
  for strip in 0..@strips() {
    invariant every row in 0..height, column in 0..@columns {
      moved.entry(row, column)
        == if strip_of(@field, column) < strip { @entry(index_at(runs, row), column) } else { 0 }
    }

    spec before = moved
    for index, run in runs {
      invariant every row in 0..height, column in 0..@columns {
        moved.entry(row, column)
          == if strip_of(@field, column) == strip {
            @entry(index_among(runs, index, row), column)
          } else {
            before.entry(row, column)
          }
      }

      moved.put_band(
        strip,
        run.place,
        run.place + run.count,
        @band(strip, run.start, run.start + run.count),
      )
    }
  }

  moved
}

// Copies each run of the source's columns to its place. The source's rows start at `first`.
fn Matrix.copy_columns(edit self, source: Matrix, first: Size, runs: [Run]) {
  proved require source.field == @field,
    are_in_order(runs),
    every run in runs { run.place + run.count <= @columns }
  claim every row in 0..@rows, column in 0..@columns {
    from = index_at(runs, column)
    @entry(row, column)
      == if from < 0 { (old self).entry(row, column) } else { source.entry(first + row, from) }
  }

  if @columns == 0 or runs.is_empty() { return }
  work = CopyColumns { source, first, runs, rows: @rows, columns: @columns }
  @apply(work, @whole(), Cost { of_cell: 4 + 3 * runs.size / @strips() })
}

type CopyColumns { source: read Matrix, first: Size, runs: [Run], rows: Size, columns: Size }
  claim are_in_order(@runs) and every run in @runs { run.place + run.count <= @columns }

CopyColumns is Work {
  spec fn shape(self) -> Shape {
    Shape { field: @source.field, rows: @rows, columns: @columns }
  }

  spec fn entry(self, row: Int, column: Int, before: Int) -> Int {
    from = index_at(@runs, column)
    if from < 0 { before } else { @source.entry(@first + row, from) }
  }

  fn edit_band(self, strip: Size, top: Size, edit cells: [Block], edit _scratch: List<Block>) {
    (field, runs) = (@source.field, @runs)
    width = strip_width(field)
    left = strip * width
    prove left == first_column(field, strip) and width == width_of(field)
    for index in runs.partition_point(run => run.place + run.count <= left)..runs.size {
      invariant every row in 0..count_of(field, cells), at in 0..width {
        before = entry_in(field, old cells, row, at)
        entry_in(field, cells, row, at)
          == if left + at < end_of(runs, index) {
            @entry(top + row, left + at, before)
          } else {
            before
          }
      }

      run = runs[index]
      if run.place >= left + width { return }
      (start, end) = (max(run.place - left, 0), min(run.place + run.count - left, width))
      proof selection.indexes_of_run(runs, index, runs.size)
      copy_run(edit cells, start, end, @source, @first + top, run.start + left - run.place)
    }
  }
}

// Replaces the cells' entries in `start..end` with the source's, from this row on and `offset`
// columns further along. Those may be in two of its strips.
fn copy_run(edit cells: [Block], start: Size, end: Int, source: Matrix, top: Size, offset: Int) {
  proved require end <= width_of(source.field)
  claim every row in 0..count_of(source.field, cells), at in 0..width_of(source.field) {
    entry_in(source.field, cells, row, at)
      == if start <= at < end {
        source.entry(top + row, at + offset)
      } else {
        entry_in(source.field, old cells, row, at)
      }
  }

  field = source.field
  var to = start
  while to < end {
    invariant start <= to <= max(start, end)

    (strip, from) = place_of_column(field, to + offset)
    count = min(end - to, strip_width(field) - from)
    copy_entries(
      field,
      edit cells,
      source.band(strip, top, top + cells.size / planes(field)),
      from,
      to,
      count,
    )
    to += count
  }
}

// Returns a column's strip, and its place in that strip's cells.
inline fn place_of_column(field: Field, column: Size) -> (Size, Size) {
  claim first_column(field, result.0) + result.1 == column and result.1 < width_of(field)

  if entry_bits(field) == 1 { (column / 512, column % 512) } else { (column / 128, column % 128) }
}

inline fn copy_entries(
  field: Field,
  edit target: [Block],
  source: [Block],
  from: Size,
  to: Size,
  count: Size,
) {
  claim every row in 0..count_of(field, target), at in 0..width_of(field) {
    entry_in(field, target, row, at)
      == if to <= at < to + count {
        entry_in(field, source, row, at - to + from)
      } else {
        entry_in(field, old target, row, at)
      }
  } by {
    if field.order > 3 {
      bits_of_nibble(target[row], at)
      if to <= at < to + count {
        bits_of_nibble(source[row], at - to + from)
      } else {
        bits_of_nibble((old target)[row], at)
      }
    }
  }

  bits = entry_bits(field)
  copy_bits(edit target, source, from * bits, to * bits, count * bits)
}

// Copies `count` bits of each source block into the target block, by rotating and masking it.
simd fn copy_bits(edit target: [Block], source: [Block], from: Size, to: Size, count: Size) {
  require source.size == target.size, from + count <= 512, to + count <= 512
  claim every row in 0..target.size, at in 0..512 {
    bit_of(target[row], at)
      == if to <= at < to + count {
        bit_of(source[row], at - to + from)
      } else {
        bit_of((old target)[row], at)
      }
  }

  var mask = low_bits(to + count)
  block.add_bits(edit mask, low_bits(to))
  rotation = Rotation(if from >= to { from - to } else { from + 512 - to })
  for index in 0..target.size {
    invariant every row in 0..index, at in 0..512 {
      bit_of(target[row], at)
        == if to <= at < to + count {
          bit_of(source[row], at - to + from)
        } else {
          bit_of((old target)[row], at)
        }
    }

    target[index] = merged(target[index], rotation.of_block(source[index]), mask)
  }
}

inline fn merged(kept: Block, moved: Block, mask: Block) -> Block {
  claim every at in 0..512 {
    bit_of(result, at) == if bit_of(mask, at) { bit_of(moved, at) } else { bit_of(kept, at) }
  }

  var words = zero_block
  for lane in 0..8 {
    words[lane] = (kept[lane] & ~mask[lane]) | (moved[lane] & mask[lane])
  }

  words
}

// Moves a block's bits down. Each word comes from two, whose bytes `near` and `far` choose.
type Rotation { distance: Size, near: Bytes, far: Bytes }
  claim every lane in 0..64 {
    @near[lane] == lane + @distance / 64 * 8 and @far[lane] == @near[lane] + 8
  }

inline fn Rotation.new(distance: Size) -> Rotation {
  require distance <= 512
  claim result.distance == distance

  skipped = u8(distance / 64 * 8)
  var near = [u8(0); 64], far = [u8(0); 64]
  for lane in 0..64 {
    (near[lane], far[lane]) = (u8(lane) + skipped, u8(lane) + skipped + 8)
  }

  Rotation { distance, near, far }
}

inline fn Rotation.of_block(self, words: Block) -> Block {
  claim every at in 0..512 { bit_of(result, at) == bit_of(words, (at + @distance) % 512) } by {
    place_is_rotated(at, @distance)
  }

  shift = @distance % 64
  low = shuffled(words, @near)
  high = shuffled(words, @far)
  var rotated = zero_block
  for lane in 0..8 { rotated[lane] = straddling(low[lane], high[lane], shift) }
  rotated
}

inline fn shuffled(words: Block, choices: Bytes) -> Block {
  spec skipped = Int(choices[0]) / 8

  proved require every lane in 0..64 { choices[lane] == lane + 8 * skipped }
  claim every lane in 0..8 { result[lane] == words[(lane + skipped) % 8] }

  bytes = block.bytes_of(words)
  var chosen = [u8(0); 64]
  for lane in 0..64 { chosen[lane] = bytes[Int(choices[lane] & 63)] }
  moved = block.block_of(chosen)
  prove every lane in 0..8 { moved[lane] == words[(lane + skipped) % 8] } by {
    block.same_bytes_make_same_word(chosen, moved, lane, bytes, words, (lane + skipped) % 8)
  }

  moved
}

// Returns the 64 bits that start at this one of the low word.
inline fn straddling(low: u64, high: u64, shift: Size) -> u64 {
  require shift < 64
  claim every at in 0..64 {
    has_bit(result, at)
      == if at + shift < 64 { has_bit(low, at + shift) } else { has_bit(high, at + shift - 64) }
  } by bits

  (low >> shift) | ((high <<% 1) <<% (63 - shift))
}

// Returns a block with this many low bits set.
inline fn low_bits(count: Size) -> Block {
  claim every at in 0..512 { bit_of(result, at) == (at < count) }

  var mask = zero_block
  for lane in 0..8 { mask[lane] = low_bits_of_word(count - 64 * lane) }
  mask
}

inline fn low_bits_of_word(count: Int) -> u64 {
  claim every at in 0..64 { has_bit(result, at) == (at < count) } by bits

  if count >= 64 { u64.max_value() } else { ~(u64.max_value() <<% max(count, 0)) }
}
