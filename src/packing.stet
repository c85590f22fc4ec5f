// Makes matrices from their entries, a cell at a time.
part of matrix

// Makes a matrix of `entry(row, column)`, wrapped around the field's prime. It asks for each entry
// once, row by row.
pub simd fn Matrix.filled_by(
  field: Field,
  rows: Size,
  columns: Size,
  entry: fn(Int, Int) -> Int,
) -> Matrix {
  claim result.has_shape(field, rows, columns)
  claim every row in 0..rows, column in 0..columns {
    result.entry(row, column) == wrapped(field, entry(row, column))
  }

  var matrix = Matrix.zero(field, rows, columns)
  width = strip_width(field)
  var buffer = List.filled(min(columns, width), 0)
  for row in 0..rows {
    invariant every y in 0..row, x in 0..columns {
      matrix.entry(y, x) == wrapped(field, entry(y, x))
    }

    for strip in 0..matrix.strips() {
      invariant every y in 0..row, x in 0..columns {
        matrix.entry(y, x) == wrapped(field, entry(y, x))
      }

      invariant every x in 0..min(first_column(field, strip), columns) {
        matrix.entry(row, x) == wrapped(field, entry(row, x))
      }

      first: Size = strip * width
      edit numbers = buffer[..min(columns - first, width)]

      // After the first call, what only depends on the row is known to be safe, so the loop can
      // often be vectorized.
      numbers[0] = entry(row, first)
      for at in 1..numbers.size {
        invariant every x in first..first + at { numbers[x - first] == entry(row, x) }

        numbers[at] = entry(row, first + at)
      }

      matrix.put_numbers(strip, row, numbers)
    }
  }

  matrix
}

// Replaces the entries of one cell.
inline fn Matrix.put_numbers(edit self, strip: Size, row: Size, numbers: [Int]) {
  spec shape = (old self).shape()

  require strip < @strips(),
    row < @rows,
    numbers.size == min(@columns_from(strip), strip_width(@field))
  claim every y in 0..@rows, x in 0..@columns {
    @entry(y, x)
      == if y == row and strip_of(@field, x) == strip {
        wrapped(@field, numbers[x - first_column(@field, strip)])
      } else {
        (old self).entry(y, x)
      }
  }

  (start, end) = (@offset(strip, row), @offset(strip, row + 1))
  proof band_is_read(shape, @blocks, strip, row, row + 1)
  pack_cell(@field, edit @blocks[start..end], numbers)
  proof band_is_written(shape, old @blocks, @blocks, strip, row, row + 1, @blocks[start..end])
}

// Makes a matrix of these rows, whose entries are wrapped around the field's prime. An empty list
// can't tell a width, so it makes a 0 by 0 matrix. For any other width, use `Matrix.zero`.
pub fn Matrix.from_rows(field: Field, rows: [List<Int>]) -> Matrix fails RaggedRow {
  claim succeeds == every row in rows { row.size == rows[0].size }
  claim if fails RaggedRow { row } { 0 < row < rows.size and rows[row].size != rows[0].size }
  claim if succeeds {
    result.has_shape(field, rows.size, rows.first()?.size else 0)
  }

  claim if succeeds {
    every row in 0..rows.size, column in 0..rows[row].size {
      result.entry(row, column) == wrapped(field, rows[row][column])
    }
  }

  columns = rows.first()?.size else 0
  if rows.find_where(row => row.size != columns) is some(row) { fail RaggedRow { row } }

  var matrix = Matrix.zero(field, rows.size, columns)
  cost = Cost { of_cell: min(columns, strip_width(field)) }
  matrix.apply(PackRows { field, rows, columns }, matrix.whole(), cost)
  matrix
}

type PackRows { field: Field, rows: [List<Int>], columns: Size }
  claim every row in @rows { row.size == @columns }

PackRows is Work {
  spec fn shape(self) -> Shape { Shape { field: @field, rows: @rows.size, columns: @columns } }

  spec fn entry(self, row: Int, column: Int, _before: Int) -> Int {
    if 0 <= row < @rows.size and 0 <= column < min(@columns, @rows[row].size) {
      wrapped(@field, @rows[row][column])
    } else {
      0
    }
  }

  fn edit_band(self, strip: Size, top: Size, edit cells: [Block], edit _scratch: List<Block>) {
    (field, plane_count, width) = (@field, planes(@field), strip_width(@field))
    (first, end) = (strip * width, min((strip + 1) * width, @columns))
    for row in 0..cells.size / plane_count {
      invariant if @shape().may_have(old cells, strip) {
        every y in 0..count_of(field, cells), at in 0..width_of(field) {
          entry_in(field, cells, y, at)
            == if y < row {
              @entry(top + y, first + at, 0)
            } else {
              entry_in(field, old cells, y, at)
            }
        }
      }

      spec before = cells
      pack_cell(
        field,
        edit cells[row * plane_count..(row + 1) * plane_count],
        @rows[top + row][first..end],
      )
      proof entries_of_part(field, before, row, row + 1)
      proof entries_of_part(field, cells, row, row + 1)
      proof other_rows_stay(field, before, cells, row, row + 1)
    }
  }
}

// Says that a cell starts with the first `count` numbers.
spec fn starts_with(field: Field, cell: [Block], numbers: [Int], count: Int) -> Bool {
  every at in 0..min(count, numbers.size) {
    entry_in(field, cell, 0, at) == wrapped(field, numbers[at])
  }
}

// Says that from this entry on, zeros have stayed so.
spec fn keeps_zeros(field: Field, before: [Block], after: [Block], start: Int) -> Bool {
  every at in start..width_of(field) {
    entry_in(field, after, 0, at) <= entry_in(field, before, 0, at)
  }
}

// Entries are nearly always small numbers, and those need no division.
fn pack_cell(field: Field, edit cell: [Block], numbers: [Int]) {
  proved require cell.size == planes(field), numbers.size <= width_of(field)
  claim starts_with(field, cell, numbers, numbers.size)
  claim keeps_zeros(field, old cell, cell, numbers.size)

  if pack_if_small(field, edit cell, numbers) { return }
  _ = pack_if_small(field, edit cell, divided(field, numbers))
}

// Returns false if a number is too large, and then the cell has to be packed again.
simd fn pack_if_small(field: Field, edit cell: [Block], numbers: [Int]) -> Bool {
  proved require cell.size == planes(field), numbers.size <= width_of(field)
  claim if every number in numbers { 0 <= number < field.order } { result }
  claim if result { starts_with(field, cell, numbers, numbers.size) }
  claim keeps_zeros(field, old cell, cell, numbers.size)

  whole = numbers.size / 64
  for part in 0..whole {
    chunk = numbers.chunk(part, 64)
    if not are_small(field, chunk) { return false }
    pack_part(field, edit cell, part, reduced(field, chunk))
  }

  if numbers.size % 64 > 0 {
    var padded = [0; 64]
    padded[..numbers.size % 64].copy_from(numbers[64 * whole..])
    if not are_small(field, padded) { return false }
    pack_part(field, edit cell, whole, reduced(field, padded))
  }

  true
}

spec fn is_small(field: Field, number: Int) -> Bool { 0 <= number + 8 * field.order < 256 }

// Adding a multiple of the order lets small negative numbers in. A sum that wraps isn't a byte.
inline fn raised(field: Field, number: Int) -> Int { number +% 8 * Int(field.order) }

inline fn are_small(field: Field, numbers: [Int]) -> Bool {
  require numbers.size == 64
  claim result == every number in numbers { is_small(field, number) }

  var bits = 0
  for lane in 0..64 { bits |= raised(field, numbers[lane]) }

  0 <= bits < 256
}

inline fn reduced(field: Field, numbers: [Int]) -> Bytes {
  require numbers.size == 64
  proved require every number in numbers { is_small(field, number) }
  claim every lane in 0..64 { result[lane] == wrapped(field, numbers[lane]) } by {
    cell.whole_turns(field, numbers[lane], 8)
  }

  remainders = Remainders(field)
  var bytes = [u8(0); 64]
  for lane in 0..64 { bytes[lane] = u8.wrap(raised(field, numbers[lane])) }
  for lane in 0..64 { bytes[lane] = remainders.reduce(bytes[lane]) }
  bytes
}

// Dividing by a constant only takes a multiplication.
fn divided(field: Field, numbers: [Int]) -> List<Int> {
  claim result.size == numbers.size
    and every at, number in numbers { result[at] == wrapped(field, number) }

  match field {
    :gf2 => numbers.map(number => number.floor_mod(2))
    :gf3 => numbers.map(number => number.floor_mod(3))
    :gf5 => numbers.map(number => number.floor_mod(5))
    :gf7 => numbers.map(number => number.floor_mod(7))
    :gf11 => numbers.map(number => number.floor_mod(11))
    :gf13 => numbers.map(number => number.floor_mod(13))
  }
}

// Stores 64 entries in a cell, starting at its entry `64 * part`.
inline fn pack_part(field: Field, edit cell: [Block], part: Size, entries: Bytes) {
  proved require cell.size == planes(field), every entry in entries { entry < field.order }
  claim every at in 0..width_of(field) {
    entry_in(field, cell, 0, at)
      == if 64 * part <= at < 64 * part + 64 {
        Int(entries[at - 64 * part])
      } else {
        entry_in(field, old cell, 0, at)
      }
  }

  if entry_bits(field) == 1 {
    put_marks(edit cell[0], part, entries, 1)
    if field is :gf3 { put_marks(edit cell[1], part, entries, 2) }
  } else {
    put_nibbles(edit cell[0], part, entries)
  }
}

inline fn put_marks(edit plane: Block, part: Size, entries: Bytes, marked: u8) {
  claim every at in 0..512 {
    bit_of(plane, at)
      == if 64 * part <= at < 64 * part + 64 {
        entries[at - 64 * part] == marked
      } else {
        bit_of(old plane, at)
      }
  }

  var word: u64 = 0
  for lane in 0..64 {
    invariant every at in 0..64 { has_bit(word, at) == (at < lane and entries[at] == marked) }

    word |= if entries[lane] == marked { u64(1) << lane } else { 0 }
  }

  plane[part] = word
}

inline fn put_nibbles(edit nibbles: Block, part: Size, entries: Bytes) {
  require part < 2
  proved require every entry in entries { entry < 16 }
  claim every at in 0..128 {
    nibble_of(nibbles, at)
      == if 64 * part <= at < 64 * part + 64 {
        Int(entries[at - 64 * part])
      } else {
        nibble_of(old nibbles, at)
      }
  }

  var pairs = [u8(0); 32]
  for lane in 0..32 {
    pairs[lane] = block.two_nibbles(entries[2 * lane], entries[2 * lane + 1])
  }

  prove every at in 0..64 { nibble_among(pairs, at) == entries[at] }
  edit words = nibbles[4 * part..4 * part + 4]
  for lane in 0..4 { words[lane] = pairs.load_le64(8 * lane) }
  proof nibbles_of_half(nibbles, part, pairs)
}

// Stores entries at the start of a row of zeros. They wrap around the field's prime.
internal simd fn Matrix.put_entries(edit self, row: Int, entries: [u8]) {
  require 0 <= row < @rows, entries.size <= @columns

  remainders = Remainders(@field)
  for part in 0..entries.size.ceil_div(64) {
    var padded = [u8(0); 64]
    some_entries = entries.chunk_up_to(part, 64)
    if some_entries.size == 64 {
      padded.copy_from(some_entries)
    } else {
      padded[..some_entries.size].copy_from(some_entries)
    }

    prove every lane in some_entries.size..64 { padded[lane] == 0 }
    var small = [u8(0); 64]
    for lane in 0..64 { small[lane] = remainders.reduce(padded[lane]) }
    @put_part(row, part, small)
  }
}

// Stores 64 entries in a row, starting at its column `64 * part`.
inline fn Matrix.put_part(edit self, row: Size, part: Size, entries: Bytes) {
  spec shape = (old self).shape()

  proved require row < @rows, 64 * part < @columns
  proved require every at, entry in entries {
    entry < @field.order and (64 * part + at < @columns or entry == 0)
  }

  (strip, place) = place_of_part(@field, part)
  (start, end) = (@offset(strip, row), @offset(strip, row + 1))
  proof band_is_read(shape, @blocks, strip, row, row + 1)
  pack_part(@field, edit @blocks[start..end], place, entries)
  proof band_is_written(shape, old @blocks, @blocks, strip, row, row + 1, @blocks[start..end])
}

pub fn Matrix.to_rows(self) -> List<List<Int>> {
  claim result.size == @rows
  claim every row, entries in result {
    entries.size == @columns and every column, entry in entries { entry == @entry(row, column) }
  }

  List.filled_by(@rows, row => @entries_of(row).map(entry => Int(entry)))
}

internal simd fn Matrix.entries_of(self, row: Int) -> List<u8> {
  require 0 <= row < @rows
  claim result.size == @columns and every column, entry in result { entry == @entry(row, column) }

  var entries = List<u8>()
  entries.reserve_exact(@columns.round_up(64))
  for part in 0..@columns.ceil_div(64) {
    (strip, place) = place_of_part(@field, part)
    entries.extend(unpack_part(@field, @band(strip, row, row + 1), place))
  }

  entries.truncate(@columns)
  entries
}

// Returns the strip that has the column `64 * part`, and which part of its cell that starts.
inline fn place_of_part(field: Field, part: Size) -> (Size, Size) {
  if entry_bits(field) == 1 { (part / 8, part % 8) } else { (part / 2, part % 2) }
}

inline fn unpack_part(field: Field, cell: [Block], part: Size) -> Bytes {
  proved require cell.size == planes(field), 64 * part < width_of(field)
  claim every at in 0..64 { result[at] == entry_in(field, cell, 0, 64 * part + at) }

  var entries = [u8(0); 64]
  if entry_bits(field) == 1 {
    (ones, twos) = (cell[0][part], if field is :gf3 { cell[1][part] } else { 0 })
    for lane in 0..64 {
      one: u8 = if (ones >> lane) & 1 == 1 { 1 } else { 0 }
      entries[lane] = if (twos >> lane) & 1 == 1 { one + 2 } else { one }
    }
  } else {
    var pairs = [u8(0); 32]
    words = cell[0][4 * part..4 * part + 4]
    for lane in 0..4 { pairs.store_le64(8 * lane, words[lane]) }
    proof nibbles_of_half(cell[0], part, pairs)
    for lane in 0..32 {
      (entries[2 * lane], entries[2 * lane + 1]) = (pairs[lane] & 15, pairs[lane] >> 4)
    }
  }

  entries
}
