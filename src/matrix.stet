// Dense matrices over a small prime field.
//
// A matrix is cut into *strips* that are one cell wide (see block.stet), and is stored a strip at a
// time, from top to bottom. So a product reads and writes adjacent memory, and each core can have
// strips of its own. The last strip is padded with zeros.
part bands, columns, layout, packing, rearrange, sums, swaps, transpose
part bit_tiles, nibble_tiles, product, sparse, table_keys, tables, terms, trit_tiles
part eliminate, panel
part proofs/bits, proofs/grouping, proofs/places, proofs/sharing, proofs/squares, proofs/values
part proofs/digits, proofs/nibbles, proofs/slabs, proofs/spelling, proofs/tiles

import parallel
import random
import ./block { Block, Bytes, Remainders, byte_of, entry_bits, planes, sum_at, zero_block }
import ./cell {
  Cell, are_reduced, bit_of, block_at, blocks_for, cell_at, count_of, entry_in, entry_of, fit,
  is_packed, is_reduced, is_sum, nibble_of, pair, single, sums_agree, width_of, wrapped, zero_cell,
}
import ./field { Field }
import ./selection { Run, Selection, are_in_order, end_of, index_among, index_at }
import ./subspace { Subspace }

pub type Matrix {
  pub readonly field: Field,
  pub readonly rows: Size,
  pub readonly columns: Size,
  blocks: List<Block>,
}
  // Each strip has a cell for each row.
  where blocks.size == strips_for(field, columns) * rows * planes(field)
  claim @blocks.size == Shape { field: @field, rows: @rows, columns: @columns }.size()
  // Every entry is below the prime, and the padding is zero.
  claim Shape { field: @field, rows: @rows, columns: @columns }.is_packed(@blocks)

Matrix is Equal

// The row with this index isn't as long as the first.
pub data RaggedRow { row: Int }

RaggedRow is Shown {
  fn text(self) -> Text { "row {@row} isn't as long as row 0" }
}

// Returns how many entries a word holds.
inline fn word_width(field: Field) -> Int {
  if entry_bits(field) == 1 { 64 } else { 16 }
}

// Returns how many columns a full strip has, which is how many entries a cell holds.
inline fn strip_width(field: Field) -> Int { 8 * word_width(field) }

inline fn strips_for(field: Field, columns: Size) -> Size {
  claim result == Shape { field, rows: 0, columns }.strips()

  if entry_bits(field) == 1 { columns.ceil_div(512) } else { columns.ceil_div(128) }
}

inline fn Matrix.strips(self) -> Size { strips_for(@field, @columns) }

// Returns how many columns there are from this strip on.
inline fn Matrix.columns_from(self, strip: Size) -> Int {
  claim result == @shape().columns_from(strip)

  @columns - strip * strip_width(@field)
}

// Returns the cells of a strip's rows in `start..end`.
inline fn Matrix.band(self, strip: Int, start: Int, end: Int) -> [Block] {
  require 0 <= strip < @strips(), 0 <= start <= end <= @rows
  claim result.size == blocks_for(@field, end - start)
  claim @is_band(result, strip, start) and fit(@field, result, @shape().columns_from(strip))

  proof band_is_read(@shape(), @blocks, strip, start, end)
  @blocks[@offset(strip, start)..@offset(strip, end)]
}

inline fn Matrix.offset(self, strip: Int, row: Int) -> Int {
  claim result == @shape().offset(strip, row)

  (strip * @rows + row) * planes(@field)
}

// Replaces the cells of a strip's rows in `start..end`.
inline fn Matrix.put_band(edit self, strip: Int, start: Int, end: Int, cells: [Block]) {
  require 0 <= strip < @strips(), 0 <= start <= end <= @rows
  proved require fit(@field, cells, @shape().columns_from(strip))
  claim @shape().has_new_band(old @blocks, @blocks, strip, start, end, cells)

  (from, to) = (@offset(strip, start), @offset(strip, end))
  @blocks[from..to].copy_from(cells)
  proof band_is_written((old self).shape(), old @blocks, @blocks, strip, start, end, cells)
}

fn Matrix.clear_band(edit self, strip: Int, start: Int, end: Int) {
  require 0 <= strip < @strips(), 0 <= start <= end <= @rows

  (from, to) = (@offset(strip, start), @offset(strip, end))
  @blocks[from..to].fill(zero_block)
  proof band_is_written(
    (old self).shape(),
    old @blocks,
    @blocks,
    strip,
    start,
    end,
    @blocks[from..to],
  )
}

pub fn Matrix.zero(field: Field, rows: Size, columns: Size) -> Matrix {
  claim result.field == field and result.rows == rows and result.columns == columns
  claim every row in 0..rows, column in 0..columns { result.entry(row, column) == 0 }

  blocks = List.filled(strips_for(field, columns) * rows * planes(field), zero_block)
  Matrix { field, rows, columns, blocks }
}

pub fn Matrix.identity(field: Field, size: Size) -> Matrix {
  claim result.has_shape(field, size, size)
  claim every row in 0..size, column in 0..size { result.entry(row, column) == Int(row == column) }

  var identity = Matrix.zero(field, size, size)
  identity.add_to_diagonal(1)
  identity
}

// Prints a line for each row.
Matrix is Shown {
  fn text(self) -> Text {
    width = if @field.order > 10 { 2 } else { 1 }
    @to_rows().map(row => row.map(entry => "{entry}".pad_start(width)).join(" ")).join("\n")
  }
}

pub inline fn Matrix.get(self, row: Int, column: Int) -> u8 {
  require 0 <= row < @rows, 0 <= column < @columns
  claim result == @entry(row, column) by { cell_of_entry(@shape(), @blocks, row, column) }
  claim result < @field.order
  claim never panics

  if entry_bits(@field) == 4 {
    return u8((@blocks[column / 128 * @rows + row][column / 16 % 8] >> (4 * (column % 16))) & 15)
  }

  (index, lane, shift) = (column / 512 * @rows + row, column / 64 % 8, column % 64)
  if @field is :gf2 { return u8((@blocks[index][lane] >> shift) & 1) }
  u8((@blocks[2 * index][lane] >> shift) & 1) + 2 * u8((@blocks[2 * index + 1][lane] >> shift) & 1)
}

// Stores a number, wrapped around the field's prime.
pub inline fn Matrix.set(edit self, row: Int, column: Int, number: Int) {
  require 0 <= row < @rows, 0 <= column < @columns
  claim every y in 0..@rows, x in 0..@columns {
    @entry(y, x)
      == if y == row and x == column { wrapped(@field, number) } else { (old self).entry(y, x) }
  }

  entry = u64(@field.reduce(number))
  if entry_bits(@field) == 4 {
    put_nibble(edit @blocks[column / 128 * @rows + row], column % 128, entry)
  } else if @field is :gf2 {
    put_bit(edit @blocks[column / 512 * @rows + row], column % 512, entry)
  } else {
    index = column / 512 * @rows + row
    put_bit(edit @blocks[2 * index], column % 512, entry & 1)
    put_bit(edit @blocks[2 * index + 1], column % 512, entry >> 1)
  }

  proof entry_is_written(
    (old self).shape(),
    old @blocks,
    @blocks,
    row,
    column,
    wrapped(@field, number),
  )
}

inline fn put_bit(edit words: Block, at: Size, bit: u64) {
  require at < 512, bit <= 1
  claim every other in 0..512 {
    bit_of(words, other) == if other == at { bit == 1 } else { bit_of(old words, other) }
  } by {
    bit_is_put((old words)[at / 64], at % 64, bit, other % 64)
  }

  put_bits(edit words[at / 64], 1, bit, at % 64)
}

inline fn put_nibble(edit words: Block, at: Size, nibble: u64) {
  require at < 128, nibble <= 15
  claim every other in 0..128 {
    nibble_of(words, other) == if other == at { Int(nibble) } else { nibble_of(old words, other) }
  } by {
    nibble_is_put((old words)[at / 16], at % 16, nibble, other % 16)
  }

  put_bits(edit words[at / 16], 15, nibble, 4 * (at % 16))
}

inline fn put_bits(edit word: u64, mask: u64, bits: u64, shift: Size) {
  word = (word & ~(mask << shift)) | (bits << shift)
}

pub fn Matrix.is_zero(self) -> Bool {
  claim result == every row in 0..@rows, column in 0..@columns { @entry(row, column) == 0 }

  proof zero_means_no_entries(self)
  block.are_zero(@blocks)
}

pub fn Matrix.has_shape(self, field: Field, rows: Int, columns: Int) -> Bool {
  @field == field and @rows == rows and @columns == columns
}

inline fn block_or_zero(blocks: [Block], at: Int) -> Block {
  claim result == block_at(blocks, at)

  if at < blocks.size { blocks[at] } else { zero_block }
}
