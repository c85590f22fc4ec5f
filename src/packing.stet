// Makes matrices from their entries, a cell at a time.
part of matrix

// Makes a matrix of `entry(row, column)`, wrapped around the field's prime. It asks for each entry
// once, row by row.
pub simd fn Matrix.filled_by(
  field: Field,
  rows: Size,
  columns: Size,
  entry: fn(Int, Int) -> Int,
) -> Matrix {
  var matrix = Matrix.zero(field, rows, columns)
  width = 8 * word_width(field)
  var buffer = List.filled(min(columns, width), 0)
  for row in 0..rows {
    for strip in 0..matrix.strips() {
      first: Size = strip * width
      edit numbers = buffer[..min(columns - first, width)]

      // After the first call, what only depends on the row is known to be safe, so the loop can
      // often be vectorized.
      numbers[0] = entry(row, first)
      for at in 1..numbers.size { numbers[at] = entry(row, first + at) }
      (start, end) = (matrix.offset(strip, row), matrix.offset(strip, row + 1))
      pack_cell(field, edit matrix.blocks[start..end], numbers)
    }
  }

  matrix
}

// Makes a matrix of these rows, whose entries are wrapped around the field's prime.
pub fn Matrix.from_rows(field: Field, rows: [List<Int>]) -> Matrix fails RaggedRow {
  columns = rows.first()?.size else 0
  if rows.find_where(row => row.size != columns) is some(row) { fail RaggedRow { row } }

  var matrix = Matrix.zero(field, rows.size, columns)
  (width, depth) = (8 * word_width(field), planes(field))
  matrix.edit_bands(
    matrix.whole(),
    Cost { of_cell: min(columns, width) },
    (strip, top, edit cells, edit _scratch) => {
      for row in 0..cells.size / depth {
        pack_cell(field, edit cells.chunk(row, depth), rows[top + row].chunk_up_to(strip, width))
      }
    },
  )

  matrix
}

// Entries are nearly always small numbers, and those need no division.
fn pack_cell(field: Field, edit cell: [Block], numbers: [Int]) {
  if pack_if_small(field, edit cell, numbers) { return }
  _ = pack_if_small(field, edit cell, divided(field, numbers))
}

// Returns false if a number is too large, and then the cell has to be packed again.
simd fn pack_if_small(field: Field, edit cell: [Block], numbers: [Int]) -> Bool {
  whole = numbers.size / 64
  for part in 0..whole {
    chunk = numbers.chunk(part, 64)
    if not are_small(field, chunk) { return false }
    pack_part(field, edit cell, part, reduced(field, chunk))
  }

  if numbers.size % 64 > 0 {
    var padded = [0; 64]
    padded[..numbers.size % 64].copy_from(numbers[64 * whole..])
    if not are_small(field, padded) { return false }
    pack_part(field, edit cell, whole, reduced(field, padded))
  }

  true
}

// Adding a multiple of the order lets small negative numbers in. A sum that wraps isn't a byte.
inline fn raised(field: Field, number: Int) -> Int { number +% 8 * Int(field.order) }

inline fn are_small(field: Field, numbers: [Int]) -> Bool {
  require numbers.size == 64

  var bits = 0
  for lane in 0..64 { bits |= raised(field, numbers[lane]) }
  0 <= bits < 256
}

// The numbers have to be small.
inline fn reduced(field: Field, numbers: [Int]) -> Bytes {
  require numbers.size == 64

  remainders = Remainders(field)
  var bytes = [u8(0); 64]
  for lane in 0..64 { bytes[lane] = u8.wrap(raised(field, numbers[lane])) }
  for lane in 0..64 { bytes[lane] = remainders.reduce(bytes[lane]) }
  bytes
}

// Dividing by a constant only takes a multiplication.
fn divided(field: Field, numbers: [Int]) -> List<Int> {
  match field {
    :gf2 => numbers.map(number => number.floor_mod(2))
    :gf3 => numbers.map(number => number.floor_mod(3))
    :gf5 => numbers.map(number => number.floor_mod(5))
    :gf7 => numbers.map(number => number.floor_mod(7))
    :gf11 => numbers.map(number => number.floor_mod(11))
    :gf13 => numbers.map(number => number.floor_mod(13))
  }
}

// Stores 64 entries in a cell, starting at its entry `64 * part`.
inline fn pack_part(field: Field, edit cell: [Block], part: Size, entries: Bytes) {
  if entry_bits(field) == 1 {
    for plane in 0..planes(field) {
      var word: u64 = 0
      marked = u8(plane + 1)
      for lane in 0..64 {
        word |= if entries[lane] == marked { u64(1) << lane } else { 0 }
      }

      cell[plane][part] = word
    }
  } else {
    var pairs = [u8(0); 32]
    for lane in 0..32 {
      pairs[lane] = entries[2 * lane] | (entries[2 * lane + 1] <<% 4)
    }

    edit words = cell[0][4 * part..4 * part + 4]
    for lane in 0..4 { words[lane] = pairs.load_le64(8 * lane) }
  }
}

// Stores entries at the start of a row of zeros. They have to be below the field's order.
internal simd fn Matrix.put_entries(edit self, row: Int, entries: [u8]) {
  require 0 <= row < @rows, entries.size <= @columns

  (field, parts) = (@field, 8 / entry_bits(@field))
  for part in 0..entries.size.ceil_div(64) {
    var padded = [u8(0); 64]
    some_entries = entries.chunk_up_to(part, 64)
    if some_entries.size == 64 {
      padded.copy_from(some_entries)
    } else {
      padded[..some_entries.size].copy_from(some_entries)
    }

    (start, end) = (@offset(part / parts, row), @offset(part / parts, row + 1))
    pack_part(field, edit @blocks[start..end], part % parts, padded)
  }
}

pub fn Matrix.to_rows(self) -> List<List<Int>> {
  List.filled_by(@rows, row => @entries_of(row).map(entry => Int(entry)))
}

internal simd fn Matrix.entries_of(self, row: Int) -> List<u8> {
  require 0 <= row < @rows

  var entries = List<u8>()
  entries.reserve_exact(@strips() * 8 * word_width(@field))
  for strip in 0..@strips() {
    cell = @band(strip, row, row + 1)
    for part in 0..8 / entry_bits(@field) {
      if entries.size >= @columns { break }
      entries.extend(unpack_part(@field, cell, part))
    }
  }

  entries.truncate(@columns)
  entries
}

inline fn unpack_part(field: Field, cell: [Block], part: Size) -> Bytes {
  var entries = [u8(0); 64]
  if entry_bits(field) == 1 {
    for plane in 0..planes(field) {
      (word, marked) = (cell[plane][part], u8(plane + 1))
      for lane in 0..64 {
        entries[lane] |= if (word >> lane) & 1 == 1 { marked } else { 0 }
      }
    }
  } else {
    var pairs = [u8(0); 32]
    words = cell[0][4 * part..4 * part + 4]
    for lane in 0..4 { pairs.store_le64(8 * lane, words[lane]) }
    for lane in 0..32 {
      (entries[2 * lane], entries[2 * lane + 1]) = (pairs[lane] & 15, pairs[lane] >> 4)
    }
  }

  entries
}
