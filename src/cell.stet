// What packed blocks mean, entry by entry (see block.stet). The claims are written in terms of
// these definitions, which are never compiled.
import ./block { Block, zero_block }
import ./field { Field }

pub spec fn bit_of(block: Block, at: Int) -> Bool {
  opaque

  0 <= at < 512 and has_bit(block[at / 64], at % 64)
}

pub spec fn nibble_of(block: Block, at: Int) -> Int {
  opaque

  claim 0 <= result < 16

  if 0 <= at < 128 { Int((block[at / 16] >> (4 * (at % 16))) & 15) } else { 0 }
}

// Past either end, a block is zero.
pub spec fn block_at(blocks: [Block], at: Int) -> Block {
  if 0 <= at < blocks.size { blocks[at] } else { zero_block }
}

// A cell's first and last block, which are the same one except in GF(3).
pub spec data Cell { first: Block, last: Block }

// Returns how many entries a cell has.
pub spec fn width_of(field: Field) -> Int {
  if field is :gf2 | :gf3 { 512 } else { 128 }
}

// Returns how many blocks this many cells take.
pub spec fn blocks_for(field: Field, cells: Int) -> Int {
  if field is :gf3 { 2 * cells } else { cells }
}

pub spec fn count_of(field: Field, blocks: [Block]) -> Int {
  if field is :gf3 { blocks.size / 2 } else { blocks.size }
}

pub spec fn single(block: Block) -> Cell { Cell { first: block, last: block } }

pub spec fn pair(ones: Block, twos: Block) -> Cell { Cell { first: ones, last: twos } }

pub spec fn zero_cell() -> Cell { single(zero_block) }

// Past either end, a cell is zero.
pub spec fn cell_at(field: Field, blocks: [Block], index: Int) -> Cell {
  if index < 0 or index >= count_of(field, blocks) {
    zero_cell()
  } else if field is :gf3 {
    Cell { first: blocks[2 * index], last: blocks[2 * index + 1] }
  } else {
    Cell { first: blocks[index], last: blocks[index] }
  }
}

// A place that's marked in both planes reads as 3, which is no entry of GF(3).
pub spec fn entry_of(field: Field, cell: Cell, at: Int) -> Int {
  opaque

  claim 0 <= result < 16
  claim if cell == zero_cell() { result == 0 }

  match field {
    :gf2 => Int(bit_of(cell.first, at))
    :gf3 => trit_of(cell.first, cell.last, at)
    :gf5 | :gf7 | :gf11 | :gf13 => nibble_of(cell.first, at)
  }
}

pub spec fn trit_of(ones: Block, twos: Block, at: Int) -> Int {
  Int(bit_of(ones, at)) + 2 * Int(bit_of(twos, at))
}

// Returns the entry that a number wraps around to.
pub spec fn wrapped(field: Field, number: Int) -> Int {
  opaque

  claim 0 <= result < field.order
  claim if 0 <= number < field.order { result == number }

  number.floor_mod(Int(field.order))
}

// Says that `sum` is `cell + factor * added`, wherever those two are below the prime.
pub spec fn is_sum(field: Field, sum: Cell, cell: Cell, factor: Int, added: Cell) -> Bool {
  opaque

  if is_reduced(field, cell) and is_reduced(field, added) {
    every at in 0..width_of(field) {
      entry_of(field, sum, at)
        == wrapped(field, entry_of(field, cell, at) + factor * entry_of(field, added, at))
    }
  }
}

pub spec fn are_below(nibbles: Block, order: Int) -> Bool {
  every at in 0..128 { nibble_of(nibbles, at) < order }
}

pub spec fn is_reduced(field: Field, cell: Cell) -> Bool {
  every at in 0..width_of(field) { entry_of(field, cell, at) < field.order }
}

// Says that a cell's first `used` entries are below the prime, and that the rest are zero.
pub spec fn is_packed(field: Field, cell: Cell, used: Int) -> Bool {
  opaque

  every at in 0..width_of(field) {
    entry_of(field, cell, at) < field.order and (at < used or entry_of(field, cell, at) == 0)
  }
}

// Returns an entry of one of some cells.
pub spec fn entry_in(field: Field, cells: [Block], row: Int, at: Int) -> Int {
  opaque

  claim 0 <= result < 16

  entry_of(field, cell_at(field, cells, row), at)
}

pub spec fn are_reduced(field: Field, cells: [Block]) -> Bool {
  every row in 0..count_of(field, cells), at in 0..width_of(field) {
    entry_in(field, cells, row, at) < field.order
  }
}

// Says what `is_packed` does of each cell.
pub spec fn fit(field: Field, cells: [Block], used: Int) -> Bool {
  every row in 0..count_of(field, cells), at in 0..width_of(field) {
    entry_in(field, cells, row, at) < field.order
      and (at < used or entry_in(field, cells, row, at) == 0)
  }
}

pub proof fn factor_may_wrap(field: Field, start: Int, factor: Int, entry: Int) {
  claim wrapped(field, start + wrapped(field, factor) * entry)
    == wrapped(field, start + factor * entry)

  turns = factor.floor_div(Int(field.order))
  whole_turns(field, start + wrapped(field, factor) * entry, turns * entry)
}

pub proof fn whole_turns(field: Field, number: Int, turns: Int) {
  claim wrapped(field, number + turns * field.order) == wrapped(field, number)
}

pub proof fn entries_of_sums(
  field: Field,
  sums: [Block],
  cells: [Block],
  factor: Int,
  added: [Block],
) {
  require cells.size == sums.size,
    added.size == sums.size,
    are_reduced(field, cells),
    are_reduced(field, added)
  require every row in 0..count_of(field, sums) {
    is_sum(
      field,
      cell_at(field, sums, row),
      cell_at(field, cells, row),
      factor,
      cell_at(field, added, row),
    )
  }

  claim every row in 0..count_of(field, sums), at in 0..width_of(field) {
    entry_in(field, sums, row, at)
      == wrapped(field, entry_in(field, cells, row, at) + factor * entry_in(field, added, row, at))
  }
}

pub proof fn cell_is_reduced(field: Field, cells: [Block], row: Int) {
  require are_reduced(field, cells)
  claim is_reduced(field, cell_at(field, cells, row))
}

pub proof fn sums_agree(field: Field, a: Int, like_a: Int, b: Int, like_b: Int) {
  require wrapped(field, a) == wrapped(field, like_a), wrapped(field, b) == wrapped(field, like_b)
  claim wrapped(field, a + b) == wrapped(field, like_a + like_b)

  factor_may_wrap(field, a, b, 1)
  factor_may_wrap(field, a, like_b, 1)
  factor_may_wrap(field, like_b, a, 1)
  factor_may_wrap(field, like_b, like_a, 1)
}
