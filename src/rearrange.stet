// Moves a matrix's entries about, a word or a row at a time.
part of matrix

// Returns a copy of the rows in `start..end`.
pub fn Matrix.row_range(self, start: Int, end: Int) -> Matrix {
  require 0 <= start <= end <= @rows

  bytes = copy @bytes[start * @stride..end * @stride]
  Matrix { field: @field, rows: end - start, columns: @columns, stride: @stride, bytes }
}

// Puts the other matrix's rows below this one's.
internal fn Matrix.append(edit self, other: Matrix) {
  require other.field == @field, other.columns == @columns

  @bytes.extend(other.bytes)
  @rows += other.rows
}

internal fn Matrix.rows_at(self, indexes: [Int]) -> Matrix {
  var bytes = List<u8>()
  bytes.reserve(indexes.size * @stride)
  for index in indexes { bytes.extend(@row(index)) }
  Matrix { field: @field, rows: indexes.size, columns: @columns, stride: @stride, bytes }
}

inline fn Matrix.row(self, index: Int) -> edit [u8] {
  @bytes[index * @stride..(index + 1) * @stride]
}

// Some adjacent bits that go from one word of a row to one word of another. The positions count
// bits from the start of the row.
type Move { from: Size, to: Size, bits: Size }

internal fn Matrix.columns_at(self, indexes: [Int]) -> Matrix {
  require indexes.all(index => 0 <= index < @columns)
  claim result.has_shape(@field, @rows, indexes.size)

  var picked = Matrix.zero(@field, @rows, indexes.size)
  moves = moves_for(indexes, entry_bits(@field))
  for row in 0..@rows {
    source = @row(row)
    edit target = picked.row(row)
    for move in moves {
      run = source.load_le64(move.from / 64 * 8) >> (move.from % 64)
      bits = run & (u64.max_value() >> (64 - move.bits))
      at = move.to / 64 * 8
      target.store_le64(at, target.load_le64(at) | (bits <<% (move.to % 64)))
    }
  }

  picked
}

// Pivot columns mostly come in long runs, which move a word at a time.
fn moves_for(indexes: [Int], bits: Int) -> List<Move> {
  var moves = List<Move>()
  for place, index in indexes {
    (from, to) = (index * bits, place * bits)
    is_in_same_words = from % 64 != 0 and to % 64 != 0
    if is_in_same_words and edit moves.last() is some(last) and last.from + last.bits == from {
      last.bits += bits
    } else {
      moves.push(Move { from, to, bits })
    }
  }

  moves
}

pub fn Matrix.transposed(self) -> Matrix {
  claim result.has_shape(@field, @columns, @rows)

  var flipped = Matrix.zero(@field, @columns, @rows)
  if @field is :gf2 {
    transpose_tiles<64>(edit flipped, self)
  } else {
    transpose_tiles<8>(edit flipped, self)
  }

  flipped
}

// A word holds `side` entries, so a square tile is one word from each of `side` rows.
fn transpose_tiles<side>(edit target: Matrix, source: Matrix) {
  for top in 0..source.rows by side {
    for left in 0..source.columns by side {
      var tile = [u64(0); side]
      for at in 0..min(side, source.rows - top) {
        tile[at] = source.bytes.load_le64((top + at) * source.stride + left / side * 8)
      }

      transpose_tile<side>(edit tile)
      for at in 0..min(side, source.columns - left) {
        target.bytes.store_le64((left + at) * target.stride + top / side * 8, tile[at])
      }
    }
  }
}

// Swaps the tile's two off-diagonal quarters, then those of each quarter, and so on.
inline fn transpose_tile<side>(edit tile: [u64; side]) {
  var half = side / 2, shift = 32, mask: u64 = 0xffff_ffff
  while half > 0 {
    for start in 0..side by 2 * half {
      for upper in start..start + half {
        difference = ((tile[upper] >> shift) ^ tile[upper + half]) & mask
        tile[upper] ^= difference <<% shift
        tile[upper + half] ^= difference
      }
    }

    half /= 2
    shift /= 2
    mask ^= mask <<% shift
  }
}
